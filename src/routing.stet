// Decides which of a venue's outputs plays each channel.
part proofs/routing

import ./assignment { Costs, cost_of, is_assignment, total_cost }
import ./direction { Direction }
import ./kind { Kind }

// A channel only plays on a speaker of its own group. Each pin, by its place in the list, makes a
// group of one channel and one speaker. The rest are grouped by kind.
pub type Group = of_kind(Kind) | pin(Size)

// Where a channel is meant to be, or where a speaker is.
pub data Place { direction: Direction, group: Group }

// The cost of a speaker of another group. It's so far over any angle that the search never looks at
// one, and so each group is routed just as it would be alone.
const out_of_group = u32.max_value()

// Returns the channel that each output plays, or none if the venue is unsuitable. `intended` has
// each channel's place, and `outputs` has that of each output's speaker, if it has one.
pub fn route(intended: [Place], outputs: [Place?]) -> List<Size?>? {
  // A venue is unsuitable exactly when some group has fewer speakers than channels.
  claim (result is none)
    == any channel in intended { not has_room(channel.group, intended, outputs) }

  claim if result is some(played) { plays_each_once(played, intended, outputs) }

  // No other choice of an output for each channel has a lower total.
  claim if result is some(played) {
    every choice: List<Size> {
      if is_choice(choice, intended, outputs) {
        changes_played(intended, outputs, played).sum() <= total_chosen(intended, outputs, choice)
      }
    }
  }

  claim if result is some(played) { is_even(intended, outputs, played) }

  if groups_of(intended).any(group => shortage(group, intended, outputs) is not none) {
    return none
  }

  var wired = List<Size>(), speakers = List<Place>()
  for output, wiring in outputs {
    invariant wired.size == speakers.size == outputs[..output].count(each => each is not none)
    invariant every i in 0..wired.size { identical(outputs[wired[i]], some(speakers[i])) }
    invariant every earlier in 0..output { outputs[earlier] is none or wired.has(earlier) }
    invariant every b in 0..wired.size {
      every a in 0..b { wired[a] < wired[b] }
    }

    if wiring is some(speaker) {
      wired.push(output)
      speakers.push(speaker)
    }
  }

  costs = changes_of_direction(intended, speakers)
  prove are_changes(costs, intended, outputs, wired)
  chosen = assignment.assign(costs, speakers.size) else panic("each group has enough speakers")

  // The search only knows costs, and nothing proves that it avoids `out_of_group`. So the claims
  // above rest on this check, to show that each channel is on a speaker of its own group.
  keeps_groups = every channel, speaker in chosen {
    speakers[speaker].group == intended[channel].group
  }

  if not keeps_groups { panic("a channel is on a speaker of another group") }

  var played = List<Size?>.filled(outputs.size, none)
  for channel, speaker in chosen {
    invariant every output, playing in played {
      if playing is some(earlier) { earlier < channel and wired[chosen[earlier]] == output }
    }

    invariant changes_played(intended, outputs, played).sum()
      == range_list(0, channel).sum(earlier => cost_of(costs, earlier, chosen[earlier]))

    proof playing_adds(intended, outputs, played, wired[speaker], channel)
    played[wired[speaker]] = channel
  }

  prove every a, on_a in played {
    every b, on_b in played {
      if (on_a, on_b) is (some(first), some(second)) and suits(intended, outputs, first, b) {
        change_on(intended, outputs, first, b) == cost_of(costs, first, chosen[second])
          and change_on(intended, outputs, second, a) == cost_of(costs, second, chosen[first])
          and change_on(intended, outputs, first, a) == cost_of(costs, first, chosen[first])
      }
    }
  }

  prove every choice: List<Size> {
    if is_choice(choice, intended, outputs) {
      total_cost(costs, chosen) <= total_chosen(intended, outputs, choice)
    }
  } by {
    choice_is_assignment(costs, intended, outputs, wired, choice)
  }

  played
}

fn groups_of(places: [Place]) -> List<Group> {
  claim every place in places { result.has(place.group) }
  claim every group in result {
    any place in places { place.group == group }
  }

  var groups = List<Group>()
  for place in places { groups.push_unique(place.group) }
  groups
}

pub spec fn has_room(group: Group, intended: [Place], outputs: [Place?]) -> Bool {
  intended.count(channel => channel.group == group)
    <= outputs.count(output => output?.group == group)
}

pub data Shortage { needed: Size, free: Size }

// Returns none if this group has a speaker for each of its channels.
pub fn shortage(group: Group, intended: [Place], outputs: [Place?]) -> Shortage? {
  claim (result is none) == has_room(group, intended, outputs)

  needed = intended.count(channel => channel.group == group)
  free = outputs.count(output => output?.group == group)
  if free < needed { Shortage { needed, free } } else { none }
}

// Whether this output has a speaker of this channel's group.
pub spec fn suits(intended: [Place], outputs: [Place?], channel: Int, output: Int) -> Bool {
  (intended.get(channel), outputs.get(output)) is (some(from), some(some(to)))
    and from.group == to.group
}

// Every channel is played, by only one output, and that output suits it.
pub spec fn plays_each_once(played: [Size?], intended: [Place], outputs: [Place?]) -> Bool {
  played.size == outputs.size
    and (every channel in 0..intended.size {
      any playing in played { playing == channel }
    })
    and (every b in 0..played.size {
      every a in 0..b { played[a] is none or played[a] != played[b] }
    })
    and every output, playing in played {
      if playing is some(channel) { suits(intended, outputs, channel, output) }
    }
}

// `choice[channel]` is an output that suits the channel, and no other channel has it.
pub spec fn is_choice(choice: [Size], intended: [Place], outputs: [Place?]) -> Bool {
  is_assignment(choice, intended.size, outputs.size)
    and every channel, output in choice { suits(intended, outputs, channel, output) }
}

// How far this channel's direction changes if it's played on this output.
pub spec fn change_on(intended: [Place], outputs: [Place?], channel: Int, output: Int) -> Int {
  match (intended.get(channel), outputs.get(output)) {
    (some(from), some(some(to))) => direction.change(from.direction, to.direction)
    else => 0
  }
}

pub spec fn total_chosen(intended: [Place], outputs: [Place?], choice: [Size]) -> Int {
  range_list(0, choice.size).sum(channel => change_on(intended, outputs, channel, choice[channel]))
}

// The change on each output.
pub spec fn changes_played(intended: [Place], outputs: [Place?], played: [Size?]) -> List<Int> {
  range_list(0, played.size).map(output => match played[output] {
    some(channel) => change_on(intended, outputs, channel, output)
    none => 0
  })
}

// No two outputs of one group could swap their channels so as to keep the total and lower the
// larger change.
pub spec fn is_even(intended: [Place], outputs: [Place?], played: [Size?]) -> Bool {
  every a, on_a in played {
    every b, on_b in played {
      if (on_a, on_b) is (some(first), some(second)) and suits(intended, outputs, first, b) {
        not assignment.swap_evens_out(
          (change_on(intended, outputs, first, a), change_on(intended, outputs, second, b)),
          (change_on(intended, outputs, first, b), change_on(intended, outputs, second, a)),
        )
      }
    }
  }
}

fn changes_of_direction(intended: [Place], speakers: [Place]) -> Costs {
  claim result.size == intended.size
  claim every channel, row in result {
    row.size == speakers.size and every speaker, cost in row {
      (from, to) = (intended[channel], speakers[speaker])
      if from.group == to.group { cost == direction.change(from.direction, to.direction) }
    }
  }

  points = speakers.map(speaker => speaker.direction.point())
  intended.map(channel => {
    from = channel.direction.point()

    // Every angle is measured, since a loop with no branch is several times faster.
    var row = points.map(to => from.angle_to(to))
    for speaker, place in speakers {
      if place.group != channel.group { row[speaker] = out_of_group }
    }

    row
  })
}
