// A technician's choice of speakers for some of one piece's channels.
import json { Json }
import ./piece { Piece }
import ./venue { Venue }

// A pin follows names, so it outlasts replacing its channel and reordering the outputs.
pub data Pin is Json { channel: Text, speaker: Text }

// Each pin's channel is in the piece, its speaker's name is on exactly one output, and no earlier
// pin has either.
pub spec fn are_sound(pins: [Pin], piece: Piece, venue: Venue) -> Bool {
  every b, pin in pins {
    piece.channels.has(pin.channel)
      and venue.outputs.count(output => output?.name == pin.speaker) == 1
      and every a in 0..b {
        pins[a].channel != pin.channel and pins[a].speaker != pin.speaker
      }
  }
}

// Returns the position of the first pin that can't be followed.
pub fn first_unsound(pins: [Pin], piece: Piece, venue: Venue) -> Size? {
  claim (result is none) == are_sound(pins, piece, venue)
  claim if result is some(at) {
    at < pins.size
      and are_sound(pins[..at], piece, venue)
      and not are_sound(pins[..at + 1], piece, venue)
  }

  for at, pin in pins {
    is_repeat =
      pins[..at].any(other => other.channel == pin.channel or other.speaker == pin.speaker)
    outputs_named = venue.outputs.count(output => output?.name == pin.speaker)
    if is_repeat or outputs_named != 1 or not piece.channels.has(pin.channel) { return at }
  }

  none
}
