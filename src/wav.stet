// The header that makes interleaved samples a WAV file, or an RF64 file (EBU Tech 3306) if they
// don't fit in WAV's 4 GiB.
import ./interleave { Layout }
import ./samples { SampleFormat, SampleRate }

const max_u32 = 0xffff_ffff

// A chunk of odd size is followed by a zero byte.
pub fn padding(data_size: Size) -> Size { data_size % 2 }

pub fn header(layout: Layout, sample_format: SampleFormat, rate: SampleRate) -> List<u8> {
  (data_size, frame_count) = (layout.size(), layout.frame_count())
  format = chunk("fmt ", format_fields(layout, sample_format, rate))

  // What follows the first 8 bytes: "WAVE", the format, a fact chunk and the data chunk.
  riff_size = 4 + format.size + 12 + 8 + data_size + padding(data_size)
  if riff_size < max_u32 {
    return concat([
      "RIFF",
      le32(riff_size),
      "WAVE",
      format,
      chunk("fact", le32(frame_count)),
      "data",
      le32(data_size),
    ])
  }

  // The real sizes go in a ds64 chunk, which adds 36 bytes, and max_u32 stands in for them.
  sizes = concat([le64(riff_size + 36), le64(data_size), le64(frame_count), le32(0)])
  concat([
    "RF64",
    le32(max_u32),
    "WAVE",
    chunk("ds64", sizes),
    format,
    chunk("fact", le32(max_u32)),
    "data",
    le32(max_u32),
  ])
}

// The fields of WAVEFORMATEXTENSIBLE.
fn format_fields(layout: Layout, sample_format: SampleFormat, rate: SampleRate) -> List<u8> {
  bits = u16(8 * layout.width)
  var fields = List<u8>()
  fields.put_le16(0xfffe)
  fields.put_le16(u16(layout.tracks.size))
  fields.put_le32(u32(rate))
  fields.put_le32(u32(rate * layout.frame_size()))
  fields.put_le16(u16(layout.frame_size()))
  fields.put_le16(bits)

  // The extension is 22 bytes. Every bit of a sample is used, and there's no mask of speaker
  // positions, so a player sends each channel straight to its output.
  fields.put_le16(22)
  fields.put_le16(bits)
  fields.put_le32(0)

  // The GUID of integer or floating-point samples.
  fields.put_le32(if sample_format.is_float { 3 } else { 1 })
  fields.extend([0x00, 0x00, 0x10, 0x00, 0x80, 0x00, 0x00, 0xaa, 0x00, 0x38, 0x9b, 0x71])
  fields
}

fn chunk(id: Str, contents: [u8]) -> List<u8> { concat([id, le32(contents.size), contents]) }

fn le32(number: Size) -> [u8; 4] { u32(number).le_bytes() }

fn le64(number: Size) -> [u8; 8] { u64(number).le_bytes() }
