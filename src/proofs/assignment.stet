// Why a settled assignment is the cheapest. With prices added, it costs each channel no more than
// any other assignment does. And it pays every price that there is, so taking the prices off again
// can only widen its lead.
part of assignment

spec fn price_of(prices: [Size], speaker: Int) -> Int { prices.get(speaker) else 0 }

spec fn total_price(prices: [Size], speakers: [Size]) -> Int {
  speakers.sum(speaker => price_of(prices, speaker))
}

spec fn only_taken_have_prices(speakers: [Size], prices: [Size]) -> Bool {
  every speaker, price in prices { price == 0 or speakers.has(speaker) }
}

spec fn nobody_would_move(costs: Costs, speakers: [Size], prices: [Size]) -> Bool {
  every channel, own in speakers {
    every other in 0..prices.size {
      cost_of(costs, channel, own) + price_of(prices, own)
        <= cost_of(costs, channel, other) + price_of(prices, other)
    }
  }
}

proof fn settled_is_cheapest(costs: Costs, speakers: [Size], prices: [Size], other: [Size]) {
  require speakers.size == costs.size and is_assignment(other, costs.size, prices.size)
  require only_taken_have_prices(speakers, prices) and nobody_would_move(costs, speakers, prices)
  claim total_cost(costs, speakers) <= total_cost(costs, other)

  cheapest_with_prices(costs, speakers, prices, other, costs.size)
  pays_the_most(speakers, prices, other)
}

proof fn cheapest_with_prices(
  costs: Costs,
  speakers: [Size],
  prices: [Size],
  other: [Size],
  count: Int,
) {
  require 0 <= count <= speakers.size and is_assignment(other, speakers.size, prices.size)
  require nobody_would_move(costs, speakers, prices)
  claim range_list(0, count).sum(channel => cost_of(costs, channel, speakers[channel]))
      + total_price(prices, speakers[..count])
    <= range_list(0, count).sum(channel => cost_of(costs, channel, other[channel]))
      + total_price(prices, other[..count])

  if count > 0 {
    cheapest_with_prices(costs, speakers, prices, other, count - 1)
  }
}

proof fn pays_the_most(speakers: [Size], prices: [Size], other: [Size]) {
  require has_no_repeats(other)
  require every speaker in other { price_of(prices, speaker) == 0 or speakers.has(speaker) }
  claim total_price(prices, other) <= total_price(prices, speakers)
  decreases other.size

  if other.last() is some(last) {
    rest = other[..other.size - 1]
    if speakers.find(last) is some(at) {
      pays_the_most(speakers.without(at), prices, rest)
    } else {
      pays_the_most(speakers, prices, rest)
    }
  }
}
