// The virtual file of an arrangement. Its bytes are assembled from the stored channels on request.
import codec
import error
import sha256
import ./arrangement { Arrangement }
import ./interleave { Layout, Span, Track }
import ./piece { Piece, SampleFile }
import ./sample_files { block_size }
import ./wav

pub table Container | media_type: Str {
  raw               | "application/octet-stream"
  wav               | "audio/wav"
}

// A header, and then the interleaved samples. `sources` has each output's stored channel.
pub type ConcertFile {
  pub readonly container: Container,
  header: List<u8>,
  layout: Layout,
  sources: List<SampleFile?>,
}

pub fn ConcertFile.new(arranged: Arrangement, container: Container) -> ConcertFile {
  Piece { sample_format, sample_rate, .. } = arranged.piece
  tracks = arranged.parts.map(part => match part?.channel {
    some(channel) => Track {
      offset: channel.offset,
      sample_count: arranged.piece.sample_count(channel),
    }
    none => Track {}
  })

  layout = Layout { width: sample_format.width, tracks }
  header = match container {
    :raw => List<u8>()
    :wav => wav.header(layout, sample_format, sample_rate)
  }

  ConcertFile { container, header, layout, sources: arranged.parts.map(part => part?.channel.file) }
}

// The padding needs no code of its own, since all that follows the last frame is zero.
pub fn ConcertFile.size(self) -> Size {
  padding = if @container is :wav { wav.padding(@layout.size()) } else { 0 }
  @header.size + @layout.size() + padding
}

// A hash of everything that the file's bytes depend on, and of nothing else.
pub fn ConcertFile.fingerprint(self) -> Text {
  // A new field won't compile until it's listed here.
  ConcertFile { container, header, layout, sources } = self
  var hash = sha256.Sha256.new()
  hash.add("{container.name} {codec.hex(header)} {layout.width}\n")
  for output, track in layout.tracks {
    hash.add("{track.offset} {track.sample_count} {sources[output]?.sha256 else "silence"}\n")
  }

  codec.hex(hash.digest()[..16])
}

// The file's name has its fingerprint, so the bytes at one address never change.
pub fn ConcertFile.name(self) -> Text { "{@fingerprint()}.{@container.name}" }

// Passes these bytes of the file to `add`, a block at a time.
pub fn ConcertFile.write(self, bytes: Span, add: fn([u8]) fails error.Error) {
  start = @header.size
  if bytes.from < start { add(@header[bytes.from..min(bytes.upto, start)]) }
  upto = bytes.upto - start
  for from in max(bytes.from - start, 0)..upto by block_size {
    add(@read_block(Span { from, upto: min(from + block_size, upto) }))
  }
}

// `bytes` counts from the first sample.
fn ConcertFile.read_block(self, bytes: Span) -> List<u8> {
  var excerpts = List<List<u8>>()
  for output, source in @sources {
    needed = @layout.needed(output, bytes)
    excerpts.push(
      if source is some(file) and needed.size() > 0 {
        sample_files.read(file, needed.from, needed.upto)
      } else {
        []
      }
    )
  }

  @layout.assemble(bytes, excerpts)
}
