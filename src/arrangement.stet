// A piece as it's played in one venue. It's worked out for each request, and never stored.
part proofs/arrangement

import error { Sentence }
import ./assignment
import ./direction { Direction }
import ./kind { Kind }
import ./piece { Channel, Piece }
import ./pin { Pin }
import ./refusals
import ./routing { Group, Place, Shortage, has_room }
import ./venue { Speaker, Venue }

// A channel on its speaker. `change` is the angle between their directions.
pub data Part { name: Text, channel: Channel, change: u32, is_pinned: Bool }

// `parts` has what each of the venue's outputs plays. Only `arrange` makes one of these.
pub type Arrangement {
  pub readonly piece: Piece,
  pub readonly venue: Venue,
  pub readonly parts: List<Part?>,
}

spec fn direction_of(speaker: Speaker) -> Direction {
  Direction { azimuth: speaker.azimuth, elevation: speaker.elevation }
}

spec fn total_change(choice: [Size], piece: Piece, venue: Venue) -> Int {
  range_list(0, choice.size).sum(channel => {
    match (piece.channels.entry_list().get(channel), venue.outputs.get(choice[channel])) {
      (some(entry), some(some(speaker))) =>
        direction.change(entry.value.direction, direction_of(speaker))
      else => 0
    }
  })
}

spec fn is_pinned(name: Text, pins: [Pin]) -> Bool {
  any pin in pins { pin.channel == name }
}

spec fn is_free(speaker: Speaker, pins: [Pin]) -> Bool {
  every pin in pins { pin.speaker != speaker.name }
}

// A pinned channel may only play on its speaker, and any other on a free one of its own kind.
spec fn may_play(name: Text, channel: Channel, output: Speaker?, pins: [Pin]) -> Bool {
  speaker = output else return false
  if is_pinned(name, pins) {
    any pin in pins { pin.channel == name and pin.speaker == speaker.name }
  } else {
    is_free(speaker, pins) and speaker.kind == channel.kind
  }
}

// `choice[channel]` is an output that the channel may play on, and no other channel has it.
spec fn is_choice(choice: [Size], piece: Piece, venue: Venue, pins: [Pin]) -> Bool {
  assignment.is_assignment(choice, piece.channels.size, venue.outputs.size)
    and every channel, entry in piece.channels.entry_list() {
      may_play(entry.key, entry.value, venue.outputs[choice[channel]], pins)
    }
}

spec fn change_to(part: Part, output: Speaker?) -> Int {
  speaker = output else return 0
  direction.change(part.channel.direction, direction_of(speaker))
}

// Each part is one of the piece's channels, just as it's stored, on an output that has a speaker.
pub spec fn are_parts_of(parts: [Part?], piece: Piece, venue: Venue) -> Bool {
  parts.size == venue.outputs.size and every output, playing in parts {
    if playing is some(part) {
      identical(piece.channels.get(part.name), some(part.channel))
        and venue.outputs[output] is not none
        and part.change == change_to(part, venue.outputs[output])
    }
  }
}

spec fn plays_each_once(parts: [Part?], piece: Piece) -> Bool {
  (every entry in piece.channels.entry_list() {
    any part in parts { part?.name == entry.key }
  })
    and every b in 0..parts.size {
      every a in 0..b { parts[a] is none or parts[a]?.name != parts[b]?.name }
    }
}

// No two unpinned parts of one kind could swap their speakers so as to keep the total and lower the
// larger change.
spec fn is_even(parts: [Part?], venue: Venue) -> Bool {
  parts.size == venue.outputs.size and every a, on_a in parts {
    every b, on_b in parts {
      if (on_a, on_b) is (some(first), some(second))
          and not first.is_pinned
          and not second.is_pinned
          and first.channel.kind == second.channel.kind {
        not assignment.swap_evens_out(
          (Int(first.change), Int(second.change)),
          (change_to(first, venue.outputs[b]), change_to(second, venue.outputs[a])),
        )
      }
    }
  }
}

spec fn has_enough(kind: Kind, piece: Piece, venue: Venue, pins: [Pin]) -> Bool {
  piece.channels.entry_list()
      .count(entry => entry.value.kind == kind and not is_pinned(entry.key, pins))
    <= venue.outputs.count(
      output => output is some(speaker) and speaker.kind == kind and is_free(speaker, pins)
    )
}

pub fn arrange(piece: Piece, venue: Venue, pins: [Pin]) -> Arrangement {
  // It's refused exactly when the piece has no channels, a pin is broken, or a kind has too few
  // free speakers.
  claim succeeds
    == (piece.channels.size > 0
      and pin.are_sound(pins, piece, venue)
      and has_enough(:main, piece, venue, pins)
      and has_enough(:sub, piece, venue, pins))
  claim if succeeds {
    identical(result.piece, piece) and identical(result.venue, venue)
  }

  // Every channel has a speaker of its own.
  claim if succeeds { are_parts_of(result.parts, piece, venue) }
  claim if succeeds { plays_each_once(result.parts, piece) }

  // That's the speaker that it's pinned to, or else one of its own kind.
  claim if succeeds {
    every output, playing in result.parts {
      if playing is some(part) {
        may_play(part.name, part.channel, venue.outputs[output], pins)
          and part.is_pinned == is_pinned(part.name, pins)
      }
    }
  }

  // No other choice that keeps the pins and kinds has a lower total change.
  claim if succeeds {
    every choice: List<Size> {
      if is_choice(choice, piece, venue, pins) {
        result.parts.sum(part => Int(part?.change else 0)) <= total_change(choice, piece, venue)
      }
    }
  }

  claim if succeeds { is_even(result.parts, venue) }

  piece.check_has_channels()
  if pin.first_unsound(pins, piece, venue) is some(at) { fail broken(pins[at]) }

  channels = piece.channels.entry_list()
  intended = channels.map(entry => channel_place(entry.key, entry.value, pins))
  outputs = venue.outputs.map(output => output.map(speaker => speaker_place(speaker, pins)))
  prove are_places(intended, outputs, piece, venue, pins)
  proof kind_has_room(:main, intended, outputs, piece, venue, pins)
  proof kind_has_room(:sub, intended, outputs, piece, venue, pins)
  prove every channel, place in intended {
    if place.group is :pin(_) { has_room(place.group, intended, outputs) }
  } by {
    pin_has_room(channel, intended, outputs, piece, venue, pins)
  }

  played = routing.route(intended, outputs) else fail unsuitable(intended, outputs)

  parts = List.filled_by(played.size, output => {
    entry = channels[try played[output]]
    actual = outputs[output] else panic("only an output with a speaker plays a channel")
    change = entry.value.direction.point().angle_to(actual.direction.point())
    some(Part { name: entry.key, channel: entry.value, change, is_pinned: actual.group is :pin(_) })
  })

  prove every output, playing in played {
    match playing {
      some(channel) => parts[output] is some(part)
        and part.name == channels[channel].key
        and identical(part.channel, channels[channel].value)
        and part.change == routing.change_on(intended, outputs, channel, output)
      none => parts[output] is none
    }
  }

  prove parts.map(part => Int(part?.change else 0))
    == routing.changes_played(intended, outputs, played)
  prove every choice: List<Size> {
    if is_choice(choice, piece, venue, pins) {
      routing.is_choice(choice, intended, outputs)
        and routing.total_chosen(intended, outputs, choice) == total_change(choice, piece, venue)
    }
  } by {
    choice_keeps_groups(choice, intended, outputs, piece, venue, pins)
  }

  Arrangement { piece, venue, parts }
}

fn channel_place(name: Str, channel: Channel, pins: [Pin]) -> Place {
  Place {
    direction: channel.direction,
    group: group_of(channel.kind, pins.find_where(pin => pin.channel == name)),
  }
}

fn speaker_place(speaker: Speaker, pins: [Pin]) -> Place {
  Place {
    direction: speaker.direction(),
    group: group_of(speaker.kind, pins.find_where(pin => pin.speaker == speaker.name)),
  }
}

fn group_of(kind: Kind, pinned_by: Size?) -> Group {
  if pinned_by is some(at) { :pin(at) } else { :of_kind(kind) }
}

fn broken(pin: Pin) -> error.Error {
  refusal = error.conflict(
    "a pin's channel is gone, or its speaker's name isn't on exactly one output",
    code: "broken_pin",
  )
  refusals.naming_channel(refusal, pin.channel)
}

fn unsuitable(intended: [Place], outputs: [Place?]) -> error.Error {
  needs = Kind.all.filter_map(kind => {
    describe_shortage(kind, try routing.shortage(:of_kind(kind), intended, outputs))
  })

  message: Sentence = match needs {
    [only] => "the piece needs {only}"
    [first, second] => "the piece needs {first}; it also needs {second}"
    else => panic("one kind or both are short")
  }

  error.conflict(message, code: "unsuitable_venue")
}

// As in "5 mains, and 4 are free".
fn describe_shortage(kind: Kind, shortage: Shortage) -> Sentence {
  Shortage { needed, free } = shortage
  plural: Literal = if needed == 1 { "" } else { "s" }
  verb: Literal = if free == 1 { "is" } else { "are" }
  "{needed} {kind}{plural}, and {free} {verb} free"
}
