import graph
import random

fn total(costs: Costs, speakers: [Size]) -> Int {
  var sum = 0
  for channel, speaker in speakers { sum += costs[channel][speaker] }
  sum
}

fn random_costs(seed: u64, channel_count: Size, speaker_count: Size, limit: Int) -> Costs {
  var rng = random.new(seed)
  List.filled_by(channel_count, _ => List.filled_by(speaker_count, _ => u32(rng.below(limit))))
}

test "a channel gives up its nearest speaker if that's better for the whole piece" {
  expect assign([[1, 2, 9], [2, 8, 9]], 3) == [1, 0]
}

test "too few speakers are refused" {
  expect assign([[0], [0]], 1) is none
  expect assign([[]], 0) is none
}

type Few = Int where 1 <= it <= 24

// The proof leaves open whether the search passes its own check. Low limits make many ties.
test "the search succeeds, and agrees with another solver" (seed: u64, channels: Few, spare: Few) {
  speaker_count = channels + spare - 1
  costs = random_costs(seed, channels, speaker_count, each(1, 3, 1 << 32))
  speakers = assign(costs, speaker_count) else panic("there are enough speakers")
  reference = graph.min_cost_assignment(channels, speaker_count, costs.flat_map(row => copy row))
  expect total(costs, speakers) == total(costs, reference.filter_map(speaker => Size(try speaker)))
}

test "the check rejects a worse answer, a shared speaker, a missing one and a false price" {
  costs: Costs = [[1, 2, 9], [2, 8, 9]]
  expect is_settled(costs, [1, 0], [1, 0, 0])
  expect not is_settled(costs, [0, 1], [1, 0, 0])
  expect not is_settled(costs, [0, 0], [0, 0, 0])
  expect not is_settled(costs, [1], [0, 0, 0]) and not is_settled(costs, [1, 3], [0, 0, 0])
  expect not is_settled(costs, [1, 2], [99, 0, 0])
}
