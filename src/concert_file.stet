// The virtual file of an arrangement. Its bytes are assembled from the stored channels on request.
import codec
import error
import sha256
import server/attachments
import server/blobs
import ./arrangement { Arrangement }
import ./interleave { Layout, Span, Track }
import ./state { database }

// How much is assembled at a time, which bounds the memory that a download takes.
pub const block_size = 1 << 20

// `sources` has each output's stored channel.
pub type ConcertFile { layout: Layout, sources: List<attachments.File?> }

pub fn ConcertFile.new(arranged: Arrangement) -> ConcertFile {
  tracks = arranged.parts.map(part => match part?.channel {
    some(channel) => Track {
      offset: channel.offset,
      sample_count: arranged.piece.sample_count(channel),
    }
    none => Track {}
  })

  ConcertFile {
    layout: Layout { width: arranged.piece.sample_format.width, tracks },
    sources: arranged.parts.map(part => part?.channel.file),
  }
}

pub fn ConcertFile.size(self) -> Size { @layout.size() }

// A hash of everything that the file's bytes depend on, and of nothing else.
pub fn ConcertFile.fingerprint(self) -> Text {
  ConcertFile { layout, sources } = self  // A new field won't compile until it's hashed here.
  var hash = sha256.Sha256.new()
  hash.add("{layout.width}\n")
  for output, track in layout.tracks {
    hash.add("{track.offset} {track.sample_count} {sources[output]?.sha256 else "silence"}\n")
  }

  codec.hex(hash.digest()[..16])
}

// The file's name has its fingerprint, so the bytes at one address never change.
pub fn ConcertFile.name(self) -> Text { "{@fingerprint()}.raw" }

// Passes these bytes of the file to `add`, a block at a time.
pub fn ConcertFile.write(self, bytes: Span, add: fn([u8]) fails error.Error) {
  for from in bytes.from..bytes.upto by block_size {
    add(@read_block(Span { from, upto: min(from + block_size, bytes.upto) }))
  }
}

fn ConcertFile.read_block(self, bytes: Span) -> List<u8> {
  var excerpts = List<List<u8>>()
  for output, source in @sources {
    needed = @layout.needed(output, bytes)
    excerpts.push(if source is some(file) and needed.size() > 0 { read(file, needed) } else { [] })
  }

  @layout.assemble(bytes, excerpts)
}

// This fails if the channel has been deleted since the download began.
fn read(file: attachments.File, bytes: Span) -> List<u8> {
  var excerpt = List<u8>()
  excerpt.reserve(bytes.size())
  blobs.read(
    database.upload_folder(),
    file.blob,
    bytes.from,
    bytes.upto,
    chunk => excerpt.extend(chunk),
  )
  excerpt
}
