// A piece as it's played in one venue. It's worked out for each request, and never stored.
import error { Sentence }
import ./assignment
import ./direction { Direction }
import ./kind { Kind }
import ./piece { Channel, Piece }
import ./routing { Place, Shortage }
import ./venue { Speaker, Venue }

// A channel on its speaker. `change` is the angle between their directions.
pub data Part { name: Text, channel: Channel, change: u32 }

// `parts` has what each of the venue's outputs plays. Only `arrange` makes one of these.
pub type Arrangement {
  pub readonly piece: Piece,
  pub readonly venue: Venue,
  pub readonly parts: List<Part?>,
}

spec fn direction_of(speaker: Speaker) -> Direction {
  Direction { azimuth: speaker.azimuth, elevation: speaker.elevation }
}

spec fn intended_by(piece: Piece) -> List<Place> {
  piece.channels.entry_list()
    .map(entry => Place { direction: entry.value.direction, group: :of_kind(entry.value.kind) })
}

spec fn offered_by(venue: Venue) -> List<Place?> {
  venue.outputs.map(output => if output is some(speaker) {
    some(Place { direction: direction_of(speaker), group: :of_kind(speaker.kind) })
  } else {
    none
  })
}

spec fn change_to(part: Part, output: Speaker?) -> Int {
  speaker = output else return 0
  direction.change(part.channel.direction, direction_of(speaker))
}

// Each part is one of the piece's channels, just as it's stored, on an output that has a speaker.
pub spec fn are_parts_of(parts: [Part?], piece: Piece, venue: Venue) -> Bool {
  parts.size == venue.outputs.size and every output, playing in parts {
    if playing is some(part) {
      identical(piece.channels.get(part.name), some(part.channel))
        and venue.outputs[output] is not none
        and part.change == change_to(part, venue.outputs[output])
    }
  }
}

spec fn plays_each_once(parts: [Part?], piece: Piece) -> Bool {
  (every entry in piece.channels.entry_list() {
    any part in parts { part?.name == entry.key }
  })
    and every b in 0..parts.size {
      every a in 0..b { parts[a] is none or parts[a]?.name != parts[b]?.name }
    }
}

// No two parts of one kind could swap their speakers so as to keep the total and lower the larger
// change.
spec fn is_even(parts: [Part?], venue: Venue) -> Bool {
  parts.size == venue.outputs.size and every a, on_a in parts {
    every b, on_b in parts {
      if (on_a, on_b) is (some(first), some(second)) and first.channel.kind == second.channel.kind {
        not assignment.swap_evens_out(
          (Int(first.change), Int(second.change)),
          (change_to(first, venue.outputs[b]), change_to(second, venue.outputs[a])),
        )
      }
    }
  }
}

spec fn has_enough(kind: Kind, piece: Piece, venue: Venue) -> Bool {
  piece.channels.entry_list().count(entry => entry.value.kind == kind)
    <= venue.outputs.count(output => output?.kind == kind)
}

pub fn arrange(piece: Piece, venue: Venue) -> Arrangement {
  // It's refused exactly when the piece has no channels, or a kind has too few speakers.
  claim succeeds
    == (piece.channels.size > 0
      and has_enough(:main, piece, venue)
      and has_enough(:sub, piece, venue))
  claim if succeeds {
    identical(result.piece, piece) and identical(result.venue, venue)
  }

  // Every channel has a speaker of its own.
  claim if succeeds { are_parts_of(result.parts, piece, venue) }
  claim if succeeds { plays_each_once(result.parts, piece) }

  // That speaker is of the channel's kind.
  claim if succeeds {
    every output, playing in result.parts {
      if playing is some(part) { venue.outputs[output]?.kind == part.channel.kind }
    }
  }

  // No other such choice of a speaker for each channel has a lower total change.
  claim if succeeds {
    every choice: List<Size> {
      if routing.is_choice(choice, intended_by(piece), offered_by(venue)) {
        result.parts.sum(part => Int(part?.change else 0))
          <= routing.total_chosen(intended_by(piece), offered_by(venue), choice)
      }
    }
  }

  claim if succeeds { is_even(result.parts, venue) }

  piece.check_has_channels()
  channels = piece.channels.entry_list()
  intended = channels.map(entry => Place {
    direction: entry.value.direction,
    group: :of_kind(entry.value.kind),
  })

  outputs = venue.outputs.map(output => output.map(speaker => Place {
    direction: speaker.direction(),
    group: :of_kind(speaker.kind),
  }))

  prove identical(intended, intended_by(piece)) and identical(outputs, offered_by(venue))
  played = routing.route(intended, outputs) else fail unsuitable(intended, outputs)

  parts = List.filled_by(played.size, output => {
    entry = channels[try played[output]]
    actual = outputs[output] else panic("only an output with a speaker plays a channel")
    change = entry.value.direction.point().angle_to(actual.direction.point())
    some(Part { name: entry.key, channel: entry.value, change })
  })

  prove every output, playing in played {
    match playing {
      some(channel) => parts[output] is some(part)
        and part.name == channels[channel].key
        and identical(part.channel, channels[channel].value)
        and part.change == routing.change_on(intended, outputs, channel, output)
      none => parts[output] is none
    }
  }

  prove parts.map(part => Int(part?.change else 0))
    == routing.changes_played(intended, outputs, played)
  Arrangement { piece, venue, parts }
}

fn unsuitable(intended: [Place], outputs: [Place?]) -> error.Error {
  needs = Kind.all.filter_map(kind => {
    describe_shortage(kind, try routing.shortage(:of_kind(kind), intended, outputs))
  })

  message: Sentence = match needs {
    [only] => "the piece needs {only}"
    [first, second] => "the piece needs {first}; it also needs {second}"
    else => panic("one kind or both are short")
  }

  error.conflict(message, code: "unsuitable_venue")
}

// As in "5 mains, and 4 are free".
fn describe_shortage(kind: Kind, shortage: Shortage) -> Sentence {
  Shortage { needed, free } = shortage
  plural: Literal = if needed == 1 { "" } else { "s" }
  verb: Literal = if free == 1 { "is" } else { "are" }
  "{needed} {kind}{plural}, and {free} {verb} free"
}
