// A piece as it's played in one venue. It's worked out for each request, and never stored.
import error
import ./piece { Channel, Piece }
import ./routing
import ./venue { Speaker, Venue }

// A channel on its speaker. `change` is the angle between their directions.
pub data Part { name: Text, channel: Channel, change: u32 }

// `parts` has what each of the venue's outputs plays.
pub data Arrangement { piece: Piece, venue: Venue, parts: List<Part?> }

pub fn arrange(piece: Piece, venue: Venue) -> Arrangement {
  piece.check_has_channels()
  channels = piece.channels.entry_list()
  intended = channels.map(entry => entry.value.direction)
  outputs = venue.outputs.map(output => output.map(speaker => speaker.direction()))
  played = routing.route(intended, outputs) else fail unsuitable(piece, venue)

  parts = List.filled_by(played.size, output => {
    entry = channels[try played[output]]
    actual = outputs[output] else panic("only an output with a speaker plays a channel")
    change = entry.value.direction.point().angle_to(actual.point())
    some(Part { name: entry.key, channel: entry.value, change })
  })

  Arrangement { piece, venue, parts }
}

fn unsuitable(piece: Piece, venue: Venue) -> error.Error {
  (needed, present) = (piece.channels.size, venue.outputs.count(output => output is not none))
  error.conflict(
    "the piece needs {needed} speakers, and the venue has {present}",
    code: "unsuitable_venue",
  )
}
