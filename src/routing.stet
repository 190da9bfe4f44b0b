// Decides which of a venue's outputs plays each channel.
part proofs/routing

import ./assignment { Costs, cost_of, is_assignment, total_cost }
import ./direction { Direction }

// Returns the channel that each output plays, or none if the venue is unsuitable. `intended` has
// each channel's direction, and `outputs` has that of each output's speaker, if it has one.
pub fn route(intended: [Direction], outputs: [Direction?]) -> List<Size?>? {
  // A venue is unsuitable exactly when it has fewer speakers than there are channels.
  claim (result is none) == (outputs.count(output => output is not none) < intended.size)
  claim if result is some(played) { plays_each_once(played, intended.size, outputs) }

  // No other choice of an output for each channel has a lower total.
  claim if result is some(played) {
    every choice: List<Size> {
      if is_choice(choice, intended.size, outputs) {
        changes_played(intended, outputs, played).sum() <= total_chosen(intended, outputs, choice)
      }
    }
  }

  claim if result is some(played) { is_even(intended, outputs, played) }

  var wired = List<Size>(), speakers = List<Direction>()
  for output, wiring in outputs {
    invariant wired.size == speakers.size == outputs[..output].count(each => each is not none)
    invariant every i in 0..wired.size { identical(outputs[wired[i]], some(speakers[i])) }
    invariant every earlier in 0..output { outputs[earlier] is none or wired.has(earlier) }
    invariant every b in 0..wired.size {
      every a in 0..b { wired[a] < wired[b] }
    }

    if wiring is some(speaker) {
      wired.push(output)
      speakers.push(speaker)
    }
  }

  costs = changes_of_direction(intended, speakers)
  prove are_changes(costs, intended, outputs, wired)
  chosen = try assignment.assign(costs, speakers.size)
  var played = List<Size?>.filled(outputs.size, none)
  for channel, speaker in chosen {
    invariant every output, playing in played {
      if playing is some(earlier) { earlier < channel and wired[chosen[earlier]] == output }
    }

    invariant changes_played(intended, outputs, played).sum()
      == range_list(0, channel).sum(earlier => cost_of(costs, earlier, chosen[earlier]))

    proof playing_adds(intended, outputs, played, wired[speaker], channel)
    played[wired[speaker]] = channel
  }

  prove every choice: List<Size> {
    if is_choice(choice, intended.size, outputs) {
      total_cost(costs, chosen) <= total_chosen(intended, outputs, choice)
    }
  } by {
    choice_is_assignment(costs, intended, outputs, wired, choice)
  }

  played
}

// Every channel is played, by only one output, and that output has a speaker.
pub spec fn plays_each_once(played: [Size?], channel_count: Int, outputs: [Direction?]) -> Bool {
  played.size == outputs.size
    and (every channel in 0..channel_count {
      any playing in played { playing == channel }
    })
    and (every b in 0..played.size {
      every a in 0..b { played[a] is none or played[a] != played[b] }
    })
    and every output, playing in played {
      if playing is some(channel) { channel < channel_count and outputs[output] is not none }
    }
}

// `choice[channel]` is an output that has a speaker, and no other channel has it.
pub spec fn is_choice(choice: [Size], channel_count: Int, outputs: [Direction?]) -> Bool {
  is_assignment(choice, channel_count, outputs.size)
    and every output in choice { outputs[output] is not none }
}

// How far this channel's direction changes if it's played on this output.
pub spec fn change_on(
  intended: [Direction],
  outputs: [Direction?],
  channel: Int,
  output: Int,
) -> Int {
  match (intended.get(channel), outputs.get(output)) {
    (some(from), some(some(to))) => direction.change(from, to)
    else => 0
  }
}

pub spec fn total_chosen(intended: [Direction], outputs: [Direction?], choice: [Size]) -> Int {
  range_list(0, choice.size).sum(channel => change_on(intended, outputs, channel, choice[channel]))
}

// The change on each output.
pub spec fn changes_played(
  intended: [Direction],
  outputs: [Direction?],
  played: [Size?],
) -> List<Int> {
  range_list(0, played.size).map(output => match played[output] {
    some(channel) => change_on(intended, outputs, channel, output)
    none => 0
  })
}

// No two outputs could swap their channels so as to keep the total and lower the larger change.
pub spec fn is_even(intended: [Direction], outputs: [Direction?], played: [Size?]) -> Bool {
  every a, on_a in played {
    every b, on_b in played {
      if (on_a, on_b) is (some(first), some(second)) {
        not assignment.swap_evens_out(
          (change_on(intended, outputs, first, a), change_on(intended, outputs, second, b)),
          (change_on(intended, outputs, first, b), change_on(intended, outputs, second, a)),
        )
      }
    }
  }
}

fn changes_of_direction(intended: [Direction], speakers: [Direction]) -> Costs {
  claim result.size == intended.size
  claim every channel, row in result {
    row.size == speakers.size and every speaker, cost in row {
      cost == direction.change(intended[channel], speakers[speaker])
    }
  }

  points = speakers.map(speaker => speaker.point())
  intended.map(channel => {
    from = channel.point()
    points.map(to => from.angle_to(to))
  })
}
