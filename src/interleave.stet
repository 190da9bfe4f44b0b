// Assembles any range of the interleaved samples from excerpts of the separate channels.
//
// A frame is one sample from each output in turn, and the interleaved samples are one frame after
// another. Lists here are all by output.
import ./samples { Offset, Width }

// What one output plays. An unused output has no samples.
pub data Track { offset: Offset = 0, sample_count: SampleCount = 0 }

pub type SampleCount = Int where 0 <= it <= 1 << 32
pub type Tracks = List<Track> where 1 <= it.size <= 1_024

pub data Layout { width: Width, tracks: Tracks }

// The positions from `from` up to but not including `upto`.
pub data Span { from: Size, upto: Size } where from <= upto

pub fn Span.size(self) -> Size { @upto - @from }

// The definition of the interleaved bytes, given the whole of each output's channel. Frame n has
// sample n - offset of each channel, or silence if the channel has no such sample.
pub spec fn Layout.byte_at(self, channels: [List<u8>], position: Int) -> u8 {
  sample = position / @width
  (frame, output) = (sample / @tracks.size, sample % @tracks.size)
  track = @tracks.get(output) else return 0
  channel = channels.get(output) else return 0
  channel.get((frame - track.offset) * @width + position % @width) else 0
}

pub fn Layout.frame_size(self) -> Size { @tracks.size * @width }

pub fn Layout.frame_count(self) -> Size {
  // It ends just as the last channel does.
  claim every track in @tracks { track.offset + track.sample_count <= result }
  claim any track in @tracks { track.offset + track.sample_count == result }

  @tracks.map(track => track.offset + track.sample_count).max() else panic("a layout has a track")
}

pub fn Layout.size(self) -> Size { @frame_count() * @frame_size() }

// The frames that a span of interleaved bytes touches.
fn Layout.frames_of(self, bytes: Span) -> Span {
  Span { from: bytes.from / @frame_size(), upto: bytes.upto.ceil_div(@frame_size()) }
}

// Which of its samples the track plays during these frames.
fn Track.samples_in(self, frames: Span) -> Span {
  Span {
    from: (frames.from - @offset).clamp(0, @sample_count),
    upto: (frames.upto - @offset).clamp(0, @sample_count),
  }
}

// The bytes of this output's channel that `assemble` needs for that span.
pub fn Layout.needed(self, output: Size, bytes: Span) -> Span {
  samples = @tracks[output].samples_in(@frames_of(bytes))
  Span { from: samples.from * @width, upto: samples.upto * @width }
}

// Returns a span of the interleaved bytes, given the `needed` part of each channel.
pub fn Layout.assemble(self, bytes: Span, excerpts: [List<u8>]) -> List<u8> {
  frames = @frames_of(bytes)
  var block = List.filled(frames.size() * @frame_size(), u8(0))
  for output, track in @tracks {
    samples = track.samples_in(frames)
    if samples.size() == 0 { continue }
    first_frame = track.offset + samples.from - frames.from
    start = first_frame * @frame_size() + output * @width
    spread(edit block, start, @frame_size(), excerpts[output], samples.size(), @width)
  }

  block.remove_range(0, bytes.from % @frame_size())
  block.truncate(bytes.size())
  block
}

// Copies `count` samples into the block, one in each frame.
fn spread(edit block: [u8], start: Size, stride: Size, samples: [u8], count: Size, width: Width) {
  for sample in 0..count {
    for byte in 0..width {
      block[start + sample * stride + byte] = samples[sample * width + byte]
    }
  }
}
