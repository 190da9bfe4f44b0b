// Gives each channel a speaker of its own, at the least total cost.
//
// The search is the Hungarian method, which also sets a price on each speaker. Those prices show
// that its answer is the best, so only the short check of them has to be proved.

part proofs/assignment

// `costs[channel][speaker]` is what it costs to play that channel on that speaker.
pub type Costs = List<List<u32>>

// `speakers[channel]` is a speaker that exists, and no other channel has it.
pub spec fn is_assignment(speakers: [Size], channel_count: Int, speaker_count: Int) -> Bool {
  speakers.size == channel_count
    and (every speaker in speakers { speaker < speaker_count })
    and has_no_repeats(speakers)
}

spec fn has_no_repeats(speakers: [Size]) -> Bool {
  every b in 0..speakers.size {
    every a in 0..b { speakers[a] != speakers[b] }
  }
}

pub spec fn cost_of(costs: Costs, channel: Int, speaker: Int) -> Int {
  row = costs.get(channel) else return 0
  Int(row.get(speaker) else 0)
}

pub spec fn total_cost(costs: Costs, speakers: [Size]) -> Int {
  range_list(0, speakers.size).sum(channel => cost_of(costs, channel, speakers[channel]))
}

// Whether swapping two speakers would keep the total of these two costs, and lower the larger.
pub spec fn swap_evens_out(now: (Int, Int), swapped: (Int, Int)) -> Bool {
  swapped.0 + swapped.1 == now.0 + now.1 and max(swapped.0, swapped.1) < max(now.0, now.1)
}

spec fn is_even_pair(costs: Costs, speakers: [Size], a: Int, b: Int) -> Bool {
  (of_a, of_b) = (speakers.get(a) else 0, speakers.get(b) else 0)
  not swap_evens_out(
    (cost_of(costs, a, of_a), cost_of(costs, b, of_b)),
    (cost_of(costs, a, of_b), cost_of(costs, b, of_a)),
  )
}

// This is so of every pair among the first `count` channels.
pub spec fn is_even(costs: Costs, speakers: [Size], count: Int) -> Bool {
  every b in 0..count {
    every a in 0..b { is_even_pair(costs, speakers, a, b) }
  }
}

// Returns each channel's speaker, or none if there are too few speakers.
pub fn assign(costs: Costs, speaker_count: Size) -> List<Size>? {
  require every row in costs { row.size == speaker_count }
  claim (result is none) == (speaker_count < costs.size)
  claim if result is some(speakers) { is_assignment(speakers, costs.size, speaker_count) }
  claim if result is some(speakers) {
    every other: List<Size> {
      if is_assignment(other, costs.size, speaker_count) {
        total_cost(costs, speakers) <= total_cost(costs, other)
      }
    }
  }

  claim if result is some(speakers) { is_even(costs, speakers, speakers.size) }

  if speaker_count < costs.size { return none }
  var market = Market {
    prices: List.filled(speaker_count, 0),
    holders: List<Size?>.filled(speaker_count, none),
  }

  for _ in costs { market.add_next_channel(costs) }

  market.even_out(costs)
  Market { speakers, prices, .. } = take market
  if not is_settled(costs, speakers, prices) { panic("the assignment isn't the cheapest") }
  prove every other: List<Size> {
    if is_assignment(other, costs.size, speaker_count) {
      total_cost(costs, speakers) <= total_cost(costs, other)
    }
  } by {
    settled_is_cheapest(costs, speakers, prices, other)
  }

  speakers
}

// Whether each channel has its own speaker, the speakers that nobody has are free of charge, and no
// channel would be better off on another speaker once prices are added to costs.
fn is_settled(costs: Costs, speakers: [Size], prices: [Size]) -> Bool {
  require every row in costs { row.size == prices.size }
  claim if result { is_assignment(speakers, costs.size, prices.size) }
  claim if result { only_taken_have_prices(speakers, prices) }
  claim if result { nobody_would_move(costs, speakers, prices) }

  if speakers.size != costs.size or speakers.any(speaker => speaker >= prices.size) { return false }
  for channel, own in speakers {
    if speakers[..channel].has(own) { return false }
  }

  for speaker, price in prices {
    if price > 0 and not speakers.has(speaker) { return false }
  }

  every channel, own in speakers {
    every other, price in prices {
      costs[channel][own] + prices[own] <= costs[channel][other] + price
    }
  }
}

// A settled assignment of the first channels. `speakers` is by channel, and the others by speaker.
type Market { speakers: List<Size> = [], prices: List<Size>, holders: List<Size?> }

// Finds the cheapest chain of moves that ends on a free speaker, by Dijkstra's algorithm, and makes
// those moves.
fn Market.add_next_channel(edit self, costs: Costs) {
  newcomer = @speakers.size
  var distances =
    List.filled_by(@prices.size, speaker => costs[newcomer][speaker] + @prices[speaker])
  var movers = List<Size>.filled(@prices.size, newcomer)  // who would move to each speaker
  var is_visited = List.filled(@prices.size, false)
  var speaker = nearest_unvisited(distances, is_visited)
  while @holders[speaker] is some(holder) {
    is_visited[speaker] = true
    distance_to_leave = distances[speaker] - costs[holder][speaker] - @prices[speaker]
    for other, cost in costs[holder] {
      distance = distance_to_leave + cost + @prices[other]
      if distance < distances[other] { (distances[other], movers[other]) = (distance, holder) }
    }

    speaker = nearest_unvisited(distances, is_visited)
  }

  for other, distance in distances {
    if is_visited[other] { @prices[other] += distances[speaker] - distance }
  }

  while movers[speaker] != newcomer {
    mover = movers[speaker]
    @holders[speaker] = mover
    speaker = replace(edit @speakers[mover], speaker)
  }

  @holders[speaker] = newcomer
  @speakers.push(speaker)
}

// Swaps two channels' speakers wherever that keeps the total and lowers the larger of their costs.
// Otherwise a tie could send one channel past its neighbor, and reverse left and right. The prices
// suit every cheapest assignment, so they stay as they are.
fn Market.even_out(edit self, costs: Costs) {
  claim is_even(costs, @speakers, @speakers.size)

  var has_swapped = true
  while has_swapped {
    has_swapped = false
    for b in 0..@speakers.size {
      // A pass that swaps nothing has found every pair even.
      invariant has_swapped or is_even(costs, @speakers, b)

      for a in 0..b {
        invariant has_swapped
          or every earlier in 0..a { is_even_pair(costs, @speakers, earlier, b) }

        (of_a, of_b) = (@speakers[a], @speakers[b])
        if is_more_even((costs[a][of_b], costs[b][of_a]), than: (costs[a][of_a], costs[b][of_b])) {
          @speakers.swap(a, b)
          @holders.swap(of_a, of_b)
          has_swapped = true
        }
      }
    }
  }
}

fn is_more_even(pair: (u32, u32), than: (u32, u32)) -> Bool {
  Int(pair.0) + pair.1 == Int(than.0) + than.1 and max(pair.0, pair.1) < max(than.0, than.1)
}

// Of equally near speakers, this returns the first.
fn nearest_unvisited(distances: [Int], is_visited: [Bool]) -> Size {
  var nearest: Size? = none, least = Int.max_value()
  for speaker, distance in distances {
    if distance < least and not is_visited[speaker] { (nearest, least) = (speaker, distance) }
  }

  nearest else panic("there are as many speakers as channels, so one is free")
}
