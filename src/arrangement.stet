// A piece as it's played in one venue. It's worked out for each request, and never stored.
import error
import ./assignment
import ./direction { Direction }
import ./piece { Channel, Piece }
import ./routing
import ./venue { Speaker, Venue }

// A channel on its speaker. `change` is the angle between their directions.
pub data Part { name: Text, channel: Channel, change: u32 }

// `parts` has what each of the venue's outputs plays. Only `arrange` makes one of these.
pub type Arrangement {
  pub readonly piece: Piece,
  pub readonly venue: Venue,
  pub readonly parts: List<Part?>,
}

spec fn direction_of(speaker: Speaker) -> Direction {
  Direction { azimuth: speaker.azimuth, elevation: speaker.elevation }
}

spec fn intended_by(piece: Piece) -> List<Direction> {
  piece.channels.entry_list().map(entry => entry.value.direction)
}

spec fn offered_by(venue: Venue) -> List<Direction?> {
  venue.outputs.map(output => if output is some(speaker) {
    some(direction_of(speaker))
  } else {
    none
  })
}

spec fn change_to(part: Part, output: Speaker?) -> Int {
  speaker = output else return 0
  direction.change(part.channel.direction, direction_of(speaker))
}

// Each part is one of the piece's channels, just as it's stored, on an output that has a speaker.
pub spec fn are_parts_of(parts: [Part?], piece: Piece, venue: Venue) -> Bool {
  parts.size == venue.outputs.size and every output, playing in parts {
    if playing is some(part) {
      identical(piece.channels.get(part.name), some(part.channel))
        and venue.outputs[output] is not none
        and part.change == change_to(part, venue.outputs[output])
    }
  }
}

spec fn plays_each_once(parts: [Part?], piece: Piece) -> Bool {
  (every entry in piece.channels.entry_list() {
    any part in parts { part?.name == entry.key }
  })
    and every b in 0..parts.size {
      every a in 0..b { parts[a] is none or parts[a]?.name != parts[b]?.name }
    }
}

// No two parts could swap their speakers so as to keep the total and lower the larger change.
spec fn is_even(parts: [Part?], venue: Venue) -> Bool {
  parts.size == venue.outputs.size and every a, on_a in parts {
    every b, on_b in parts {
      if (on_a, on_b) is (some(first), some(second)) {
        not assignment.swap_evens_out(
          (Int(first.change), Int(second.change)),
          (change_to(first, venue.outputs[b]), change_to(second, venue.outputs[a])),
        )
      }
    }
  }
}

pub fn arrange(piece: Piece, venue: Venue) -> Arrangement {
  // It's refused exactly when the piece has no channels, or the venue has too few speakers.
  claim succeeds == (1 <= piece.channels.size <= venue.outputs.count(output => output is not none))
  claim if succeeds {
    identical(result.piece, piece) and identical(result.venue, venue)
  }

  // Every channel has a speaker of its own.
  claim if succeeds { are_parts_of(result.parts, piece, venue) }
  claim if succeeds { plays_each_once(result.parts, piece) }

  // No other choice of a speaker for each channel has a lower total change.
  claim if succeeds {
    every choice: List<Size> {
      if routing.is_choice(choice, piece.channels.size, offered_by(venue)) {
        result.parts.sum(part => Int(part?.change else 0))
          <= routing.total_chosen(intended_by(piece), offered_by(venue), choice)
      }
    }
  }

  claim if succeeds { is_even(result.parts, venue) }

  piece.check_has_channels()
  channels = piece.channels.entry_list()
  intended = channels.map(entry => entry.value.direction)
  outputs = venue.outputs.map(output => output.map(speaker => speaker.direction()))
  prove identical(intended, intended_by(piece)) and identical(outputs, offered_by(venue))
  played = routing.route(intended, outputs) else fail unsuitable(piece, venue)

  parts = List.filled_by(played.size, output => {
    entry = channels[try played[output]]
    actual = outputs[output] else panic("only an output with a speaker plays a channel")
    change = entry.value.direction.point().angle_to(actual.point())
    some(Part { name: entry.key, channel: entry.value, change })
  })

  prove every output, playing in played {
    match playing {
      some(channel) => parts[output] is some(part)
        and part.name == channels[channel].key
        and identical(part.channel, channels[channel].value)
        and part.change == routing.change_on(intended, outputs, channel, output)
      none => parts[output] is none
    }
  }

  prove parts.map(part => Int(part?.change else 0))
    == routing.changes_played(intended, outputs, played)
  Arrangement { piece, venue, parts }
}

fn unsuitable(piece: Piece, venue: Venue) -> error.Error {
  (needed, present) = (piece.channels.size, venue.outputs.count(output => output is not none))
  error.conflict(
    "the piece needs {needed} speakers, and the venue has {present}",
    code: "unsuitable_venue",
  )
}
