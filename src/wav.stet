// The header that makes interleaved samples a WAV file, or an RF64 file (EBU Tech 3306) if they
// don't fit in WAV's 4 GiB.
import ./interleave { Layout }
import ./samples { SampleFormat, SampleRate }

const max_u32 = 0xffff_ffff

// A chunk of odd size is followed by a zero byte.
pub fn padding(data_size: Size) -> Size { data_size % 2 }

// The bits in a sample, and WAV's code for its kind of number. This goes by the format's name, so
// that a slip in SampleFormat's table shows.
pub spec fn bits_and_code(sample_format: SampleFormat) -> (Int, Int) {
  match sample_format {
    :s16le => (16, 1)
    :s24le => (24, 1)
    :s32le => (32, 1)
    :f32le => (32, 3)
  }
}

spec fn number_at(bytes: [u8], at: Int, size: Int) -> Int {
  if 0 <= at <= at + size <= bytes.size { little_endian(bytes[at..at + size]) } else { -1 }
}

// What a player reads from the format chunk's fields, which begin at `at`.
spec fn has_format(
  bytes: [u8],
  at: Int,
  outputs: Int,
  sample_format: SampleFormat,
  rate: Int,
) -> Bool {
  (bits, code) = bits_and_code(sample_format)
  number_at(bytes, at + 2, 2) == outputs
    and number_at(bytes, at + 4, 4) == rate
    and number_at(bytes, at + 8, 4) == rate * outputs * (bits / 8)
    and number_at(bytes, at + 12, 2) == outputs * (bits / 8)
    and number_at(bytes, at + 14, 2) == bits
    and number_at(bytes, at + 18, 2) == bits
    and number_at(bytes, at + 20, 4) == 0
    and number_at(bytes, at + 24, 4) == code
}

// Whether the header gives this format, and the true sizes of the samples and of the whole file.
pub spec fn describes(
  bytes: [u8],
  outputs: Int,
  sample_format: SampleFormat,
  rate: Int,
  data_size: Int,
) -> Bool {
  riff_size = bytes.size - 8 + data_size + data_size % 2
  if appears_at(bytes, "RIFF", 0) {
    bytes.size == 80
      and has_format(bytes, 20, outputs, sample_format, rate)
      and number_at(bytes, 4, 4) == riff_size
      and number_at(bytes, 76, 4) == data_size
  } else {
    appears_at(bytes, "RF64", 0)
      and bytes.size == 116
      and has_format(bytes, 56, outputs, sample_format, rate)
      and number_at(bytes, 20, 8) == riff_size
      and number_at(bytes, 28, 8) == data_size
  }
}

pub fn header(layout: Layout, sample_format: SampleFormat, rate: SampleRate) -> List<u8> {
  claim if layout.width == sample_format.width {
    describes(result, layout.tracks.size, sample_format, rate, layout.size())
  }

  (data_size, frame_count) = (layout.size(), layout.frame_count())
  format = chunk("fmt ", format_fields(layout, sample_format, rate))

  // What follows the first 8 bytes: "WAVE", the format, a fact chunk and the data chunk.
  riff_size = 4 + format.size + 12 + 8 + data_size + padding(data_size)
  if riff_size < max_u32 {
    return concat([
      "RIFF",
      le32(riff_size),
      "WAVE",
      format,
      chunk("fact", le32(frame_count)),
      "data",
      le32(data_size),
    ])
  }

  // The real sizes go in a ds64 chunk, which adds 36 bytes, and max_u32 stands in for them.
  sizes = concat([le64(riff_size + 36), le64(data_size), le64(frame_count), le32(0)])
  concat([
    "RF64",
    le32(max_u32),
    "WAVE",
    chunk("ds64", sizes),
    format,
    chunk("fact", le32(max_u32)),
    "data",
    le32(max_u32),
  ])
}

// The fields of WAVEFORMATEXTENSIBLE.
fn format_fields(layout: Layout, sample_format: SampleFormat, rate: SampleRate) -> List<u8> {
  claim result.size == 40
  claim if layout.width == sample_format.width {
    has_format(result, 0, layout.tracks.size, sample_format, rate)
  }

  bits = u16(8 * layout.width)
  var fields = List<u8>()
  fields.put_le16(0xfffe)
  fields.put_le16(u16(layout.tracks.size))
  fields.put_le32(u32(rate))
  fields.put_le32(u32(rate * layout.frame_size()))
  fields.put_le16(u16(layout.frame_size()))
  fields.put_le16(bits)

  // The extension is 22 bytes. Every bit of a sample is used, and there's no mask of speaker
  // positions, so a player sends each channel straight to its output.
  fields.put_le16(22)
  fields.put_le16(bits)
  fields.put_le32(0)

  // The GUID of integer or floating-point samples.
  fields.put_le32(if sample_format.is_float { 3 } else { 1 })
  fields.extend([0x00, 0x00, 0x10, 0x00, 0x80, 0x00, 0x00, 0xaa, 0x00, 0x38, 0x9b, 0x71])
  fields
}

fn chunk(id: Str, contents: [u8]) -> List<u8> { concat([id, le32(contents.size), contents]) }

fn le32(number: Size) -> [u8; 4] { u32(number).le_bytes() }

fn le64(number: Size) -> [u8; 8] { u64(number).le_bytes() }
