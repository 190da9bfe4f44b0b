// The kinds of raw sample that a piece may be made of.

// Each is little-endian, and silence is all zero bytes in each. So samples only ever have to be
// moved, and never decoded. `width` is the bytes in one sample.
pub table SampleFormat | width: Width | is_float: Bool {
  s16le                | 2            | false
  s24le                | 3            | false
  s32le                | 4            | false
  f32le                | 4            | true
}

pub type Width = Int where 2 <= it <= 4

// Samples a second.
pub type SampleRate = Int where 1 <= it <= 768_000

// How many samples of silence come before a channel's first. The limit is 36 hours at any rate.
pub type Offset = Int where 0 <= it <= 100_000_000_000

// This is over eight hours of 24-bit samples at 48 kHz.
pub const max_channel_bytes = 4 << 30

// How much of a file `has_file_header` looks at.
pub const header_mark_size = 12

// Whether these bytes begin as a WAV, AIFF, FLAC or CAF file does.
pub fn has_file_header(start: [u8]) -> Bool {
  (first, second) = (start.first_items(4), start.slice(8, 12) else [])
  ((first == "RIFF" or first == "RF64" or first == "BW64") and second == "WAVE")
    or (first == "FORM" and (second == "AIFF" or second == "AIFC"))
    or first == "fLaC"
    or first == "caff"
}
