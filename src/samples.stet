// The kinds of raw sample that a piece may be made of.

// Each is little-endian, and silence is all zero bytes in each. So samples only ever have to be
// moved, and never decoded. `width` is the bytes in one sample.
pub table SampleFormat | width: Width {
  s16le                | 2
  s24le                | 3
  s32le                | 4
  f32le                | 4
}

pub type Width = Int where 2 <= it <= 4

// Samples a second.
pub type SampleRate = Int where 1 <= it <= 768_000
