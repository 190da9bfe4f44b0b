// Follows a piece's channels all the way into the file for a venue. `channels` has the samples of
// each output's stored file, and `ConcertFile.write` claims that it sends the bytes of `byte_at`.
part of concert_file

// Where one byte of an output's sample is in the file, for the frame at this moment.
spec fn ConcertFile.position_of(
  self,
  arranged: Arrangement,
  frame: Int,
  output: Int,
  byte: Int,
) -> Int {
  @header.size + (frame * arranged.parts.size + output) * arranged.piece.sample_format.width + byte
}

// The moment after the part's last sample.
spec fn end_of(part: Part?, width: Width) -> Int {
  if part?.channel is some(channel) { channel.offset + channel.file.size / width } else { 0 }
}

// Every channel has an output, on which each of its samples is heard unaltered and on time.
pub proof fn every_sample_is_played(
  piece: Piece,
  venue: Venue,
  pins: [Pin],
  container: Container,
  channels: [List<u8>],
  name: Text,
) {
  claim if arrangement.arrange(piece, venue, pins) returns arranged
      and ConcertFile.new(arranged, container) returns file
      and file.fits(channels)
      and piece.channels.get(name) is some(channel) {
    any output, part in arranged.parts {
      part?.name == name
        and venue.outputs[output] is not none
        and identical(file.sources[output], some(channel.file))
        and file.has_samples(arranged, channels, output, channel.offset)
    }
  }

  if arrangement.arrange(piece, venue, pins) returns arranged
      and ConcertFile.new(arranged, container) returns file
      and file.fits(channels) {
    prove every output, part in arranged.parts {
      file.has_samples(arranged, channels, output, part?.channel.offset else 0)
    } by {
      track_is_played(file, arranged, channels, output)
    }
  }
}

spec fn ConcertFile.has_samples(
  self,
  arranged: Arrangement,
  channels: [List<u8>],
  output: Int,
  offset: Int,
) -> Bool {
  width = arranged.piece.sample_format.width
  samples = channels.get(output) else return false
  every at, byte in samples {
    position = @position_of(arranged, offset + at / width, output, at % width)
    position < @size() and @byte_at(channels, position) == byte
  }
}

proof fn track_is_played(
  file: ConcertFile,
  arranged: Arrangement,
  channels: [List<u8>],
  output: Size,
) {
  require file.follows(arranged) and file.fits(channels) and output < arranged.parts.size
  claim file.has_samples(arranged, channels, output, file.layout.tracks[output].offset)

  (width, offset) = (file.layout.width, file.layout.tracks[output].offset)
  prove every at, byte in channels[output] {
    position = file.position_of(arranged, offset + at / width, output, at % width)
    position < file.size() and file.byte_at(channels, position) == byte
  } by {
    byte_in_frame(file.layout, channels, offset + at / width, output, at % width)
  }
}

// Everything else after the header is silence: a bare or unused output, the time before and after
// a channel, and the padding.
pub proof fn all_else_is_silence(
  arranged: Arrangement,
  container: Container,
  channels: [List<u8>],
  frame: Size,
  output: Size,
  byte: Size,
) {
  require output < arranged.parts.size and byte < arranged.piece.sample_format.width
  claim if ConcertFile.new(arranged, container) returns file and file.fits(channels) {
    (part, width) = (arranged.parts[output], arranged.piece.sample_format.width)
    (part?.channel.offset else 0) <= frame < end_of(part, width)
      or file.byte_at(channels, file.position_of(arranged, frame, output, byte)) == 0
  }

  if ConcertFile.new(arranged, container) returns file {
    byte_in_frame(file.layout, channels, frame, output, byte)
  }
}

// No silence is added at the end.
pub proof fn ends_with_a_channel(arranged: Arrangement) {
  claim if ConcertFile.new(arranged, :raw) returns file {
    width = arranged.piece.sample_format.width
    any part in arranged.parts {
      file.size() == end_of(part, width) * arranged.parts.size * width
    }
  }
}

proof fn byte_in_frame(layout: Layout, channels: [List<u8>], frame: Int, output: Int, byte: Int) {
  require 0 <= frame and 0 <= output < layout.tracks.size and 0 <= byte < layout.width
  claim {
    position = (frame * layout.tracks.size + output) * layout.width + byte
    at = (frame - layout.tracks[output].offset) * layout.width + byte
    position >= 0
      and (frame >= layout.frame_count() or position < layout.size())
      and layout.byte_at(channels, position) == ((channels.get(output) else []).get(at) else 0)
  }
}
