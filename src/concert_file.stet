// The virtual file of an arrangement. Its bytes are assembled from the stored channels on request.
part proofs/concert_file

import codec
import sha256
import server/http { BodyWriter }
import ./arrangement { Arrangement, Part }
import ./body { Sent }
import ./checked_reads
import ./interleave { Layout, Span, Track }
import ./piece { Piece, SampleFile }
import ./pin { Pin }
import ./sample_files { block_size }
import ./samples { Width }
import ./venue { Venue }
import ./wav

pub table Container | media_type: Str {
  raw               | "application/octet-stream"
  wav               | "audio/wav"
}

// One block of a wide file has so little of each channel that opening and checking their files
// would take most of the time. So they're read for a stretch of at least this many frames.
const min_frames_read = 4_096

// A header, and then the interleaved samples. `sources` has each output's stored channel.
pub type ConcertFile {
  pub readonly container: Container,
  header: List<u8>,
  layout: Layout,
  sources: List<SampleFile?>,
}
  claim @sources.size == @layout.tracks.size
  claim every output, source in @sources {
    @layout.tracks[output].sample_count == (source?.size else 0) / @layout.width
  }

// The file's byte at this position, given the samples that were uploaded for each output.
pub spec fn ConcertFile.byte_at(self, channels: [List<u8>], position: Int) -> u8 {
  @header.get(position) else @layout.byte_at(channels, position - @header.size)
}

// Whether each channel is as many whole samples as its output's file was stored with, and every
// read of that file so far has agreed with it.
pub spec fn ConcertFile.is_read_from(self, channels: [List<u8>]) -> Bool {
  @fits(channels) and every output, source in @sources {
    if source is some(file) { sample_files.holds(file, channels[output]) }
  }
}

spec fn ConcertFile.fits(self, channels: [List<u8>]) -> Bool {
  channels.size == @sources.size and every output, source in @sources {
    channels[output].size == (source?.size else 0) and channels[output].size % @layout.width == 0
  }
}

// Whether each output's channel is read from its own file, and starts at its own offset.
spec fn ConcertFile.follows(self, arranged: Arrangement) -> Bool {
  @layout.width == arranged.piece.sample_format.width
    and @sources.size == @layout.tracks.size == arranged.parts.size
    and every output, part in arranged.parts {
      identical(@sources[output], part?.channel.file)
        and @layout.tracks[output].offset == (part?.channel.offset else 0)
    }
}

pub fn ConcertFile.new(arranged: Arrangement, container: Container) -> ConcertFile {
  claim result.container == container and result.follows(arranged)
  claim match container {
    :raw => result.header.is_empty()
    :wav => wav.describes(
      result.header,
      arranged.parts.size,
      arranged.piece.sample_format,
      arranged.piece.sample_rate,
      result.layout.size(),
    )
  }

  Piece { sample_format, sample_rate, .. } = arranged.piece
  tracks = arranged.parts.map(part => match part?.channel {
    some(channel) => Track {
      offset: channel.offset,
      sample_count: arranged.piece.sample_count(channel),
    }
    none => Track {}
  })

  layout = Layout { width: sample_format.width, tracks }
  header = match container {
    :raw => List<u8>()
    :wav => wav.header(layout, sample_format, sample_rate)
  }

  sources = arranged.parts.map(part => part?.channel.file)
  ConcertFile { container, header, layout, sources }
}

// The padding needs no code of its own, since all that follows the last frame is zero.
pub fn ConcertFile.size(self) -> Size {
  claim result
    == @header.size + @layout.size() + if @container is :wav { @layout.size() % 2 } else { 0 }

  padding = if @container is :wav { wav.padding(@layout.size()) } else { 0 }
  @header.size + @layout.size() + padding
}

// A hash of everything that the file's bytes depend on, and of nothing else.
pub fn ConcertFile.fingerprint(self) -> Text {
  // A new field won't compile until it's listed here.
  ConcertFile { container, header, layout, sources } = self
  var hash = sha256.Sha256.new()
  hash.add("{container.name} {codec.hex(header)} {layout.width}\n")
  for output, track in layout.tracks {
    hash.add("{track.offset} {track.sample_count} {sources[output]?.sha256 else "silence"}\n")
  }

  codec.hex(hash.digest()[..16])
}

// The file's name has its fingerprint, so the bytes at one address never change.
pub fn ConcertFile.name(self) -> Text { "{@fingerprint()}.{@container.name}" }

// Adds these bytes of the file to a download, a block at a time.
pub fn ConcertFile.write(self, bytes: Span, edit to: BodyWriter) -> Sent {
  claim never uses files except [files.read]
  claim never uses network.io except [Sent.add]
  claim Sent.new.calls.size <= 1
  claim if succeeds { result.bytes.size == bytes.upto - bytes.from }

  // Each byte depends only on its position, so ranges join into the same bytes as a full download.
  claim every channels: List<List<u8>> {
    if succeeds and @is_read_from(channels) { @has_at(channels, bytes.from, result.bytes) }
  }

  // Even a download that breaks off has no wrong byte.
  claim before Sent.add(so_far, _, block) {
    every channels: List<List<u8>> {
      if @is_read_from(channels) { @has_at(channels, bytes.from + so_far.bytes.size, block) }
    }
  }

  start = @header.size
  var sent = Sent()
  if bytes.from < start {
    sent.add(edit to, @header[bytes.from..min(bytes.upto, start)])
  }

  upto = bytes.upto - start
  stretch_size = max(block_size, min_frames_read * @layout.frame_size())
  for from in max(bytes.from - start, 0)..upto by stretch_size {
    invariant sent.bytes.size == start + min(from, upto) - bytes.from
    invariant every channels: List<List<u8>> {
      if @is_read_from(channels) { @has_at(channels, bytes.from, sent.bytes) }
    }

    stretch = Span { from, upto: min(from + stretch_size, upto) }
    excerpts = @read_excerpts(stretch)
    for at in stretch.from..stretch.upto by block_size {
      invariant sent.bytes.size == start + min(at, stretch.upto) - bytes.from
      invariant every channels: List<List<u8>> {
        if @is_read_from(channels) { @has_at(channels, bytes.from, sent.bytes) }
      }

      block = Span { from: at, upto: min(at + block_size, stretch.upto) }
      sent.add(edit to, @assemble_block(block, stretch, excerpts))
    }
  }

  sent
}

pub spec fn ConcertFile.has_at(self, channels: [List<u8>], from: Int, bytes: [u8]) -> Bool {
  every at, byte in bytes { byte == @byte_at(channels, from + at) }
}

// Assembles one block of a stretch, from the whole stretch's excerpts.
fn ConcertFile.assemble_block(self, block: Span, stretch: Span, excerpts: [List<u8>]) -> List<u8> {
  claim result.size == block.upto - block.from
  claim every channels: List<List<u8>> {
    if @layout.are_cut_from(excerpts, channels, stretch) {
      @has_at(channels, @header.size + block.from, result)
    }
  }

  @layout.assemble(block, @layout.narrow(excerpts, stretch, block))
}

// What each output needs of its channel. `bytes` counts from the first sample.
fn ConcertFile.read_excerpts(self, bytes: Span) -> List<List<u8>> {
  claim every channels: List<List<u8>> {
    if succeeds and @is_read_from(channels) { @layout.are_cut_from(result, channels, bytes) }
  }

  var excerpts = List<List<u8>>()
  for output, source in @sources {
    invariant excerpts.size == output
    invariant every channels: List<List<u8>> {
      if @is_read_from(channels) {
        every done, excerpt in excerpts {
          part = @layout.needed(done, bytes)
          part.upto <= channels[done].size and excerpt == channels[done][part.from..part.upto]
        }
      }
    }

    needed = @layout.needed(output, bytes)
    excerpts.push(
      if source is some(file) and needed.size() > 0 {
        checked_reads.read(file, needed.from, needed.upto)
      } else {
        []
      }
    )
  }

  excerpts
}
