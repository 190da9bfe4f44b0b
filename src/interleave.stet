// Assembles any range of the interleaved samples from excerpts of the separate channels.
//
// A frame is one sample from each output in turn, and the interleaved samples are one frame after
// another. Lists here are all by output.
part proofs/interleave

import ./samples { Offset, Width }
import ./venue { max_outputs }

// What one output plays. An unused output has no samples.
pub data Track { offset: Offset = 0, sample_count: SampleCount = 0 }

pub type SampleCount = Int where 0 <= it <= 1 << 32
pub type Tracks = List<Track> where 1 <= it.size <= max_outputs

pub data Layout { width: Width, tracks: Tracks }

// The positions from `from` up to but not including `upto`.
pub data Span { from: Size, upto: Size } where from <= upto

pub fn Span.size(self) -> Size { @upto - @from }

// The definition of the interleaved bytes, given the whole of each output's channel. Frame n has
// sample n - offset of each channel, or silence if the channel has no such sample.
pub spec fn Layout.byte_at(self, channels: [List<u8>], position: Int) -> u8 {
  frame_size = @tracks.size * @width
  (frame, column) = (position / frame_size, position % frame_size)
  (output, byte) = (column / @width, column % @width)
  track = @tracks.get(output) else return 0
  channel = channels.get(output) else return 0
  channel.get((frame - track.offset) * @width + byte) else 0
}

// The channels are as long as their tracks say, and each excerpt is the `needed` part of its
// channel.
pub spec fn Layout.are_cut_from(
  self,
  excerpts: [List<u8>],
  channels: [List<u8>],
  bytes: Span,
) -> Bool {
  excerpts.size == channels.size == @tracks.size and every output, channel in channels {
    needed = @needed(output, bytes)
    channel.size == @tracks[output].sample_count * @width
      and needed.upto <= channel.size
      and excerpts[output] == channel[needed.from..needed.upto]
  }
}

pub fn Layout.frame_size(self) -> Size { @tracks.size * @width }

pub fn Layout.frame_count(self) -> Size {
  // It ends just as the last channel does.
  claim every track in @tracks { track.offset + track.sample_count <= result }
  claim any track in @tracks { track.offset + track.sample_count == result }

  @tracks.map(track => track.offset + track.sample_count).max() else panic("a layout has a track")
}

pub fn Layout.size(self) -> Size {
  claim result == @frame_count() * @tracks.size * @width

  @frame_count() * @frame_size()
}

// The frames that a span of interleaved bytes touches.
fn Layout.frames_of(self, bytes: Span) -> Span {
  Span { from: bytes.from / @frame_size(), upto: bytes.upto.ceil_div(@frame_size()) }
}

// Which of this output's samples the span has some of. It may miss the output in its first frame
// and in its last.
fn Layout.samples_in(self, output: Size, bytes: Span) -> Span {
  (track, frame_size, column) = (@tracks[output], @frame_size(), output * @width)
  first = bytes.from / frame_size + if bytes.from % frame_size >= column + @width { 1 } else { 0 }
  after_last = bytes.upto / frame_size + if bytes.upto % frame_size > column { 1 } else { 0 }
  Span {
    from: (first - track.offset).clamp(0, track.sample_count),
    upto: (after_last - track.offset).clamp(0, track.sample_count),
  }
}

// The bytes of this output's channel that `assemble` needs for that span.
pub fn Layout.needed(self, output: Size, bytes: Span) -> Span {
  // It never reaches past the channel's end.
  claim result.upto <= @tracks[output].sample_count * @width

  // Its first and last samples overlap the span, so a range only reads the channels that it plays.
  claim if result.from < result.upto {
    bytes.from < @position_of(output, result.from / @width) + @width
      and @position_of(output, result.upto / @width - 1) < bytes.upto
  }

  samples = @samples_in(output, bytes)
  proof samples_overlap(self, output, bytes)
  Span { from: samples.from * @width, upto: samples.upto * @width }
}

// Where this sample of an output's channel begins.
spec fn Layout.position_of(self, output: Int, sample: Int) -> Int {
  (((@tracks.get(output)?.offset else 0) + sample) * @tracks.size + output) * @width
}

// Cuts the excerpts for a span down to those for a span that's inside it.
pub fn Layout.narrow(self, excerpts: [List<u8>], outer: Span, inner: Span) -> List<List<u8>> {
  claim every channels: List<List<u8>> {
    if @are_cut_from(excerpts, channels, outer) { @are_cut_from(result, channels, inner) }
  }

  List.filled_by(excerpts.size, output => {
    (start, part) = (@needed(output, outer).from, @needed(output, inner))
    copy excerpts[output][part.from - start..part.upto - start]
  })
}

// Returns a span of the interleaved bytes, given the `needed` part of each channel. Each byte
// depends only on its position, so spans that are assembled separately join up.
pub fn Layout.assemble(self, bytes: Span, excerpts: [List<u8>]) -> List<u8> {
  claim result.size == bytes.upto - bytes.from
  claim every channels: List<List<u8>> {
    if @are_cut_from(excerpts, channels, bytes) {
      every at, byte in result { byte == @byte_at(channels, bytes.from + at) }
    }
  }

  frames = @frames_of(bytes)
  block = @assemble_frames(bytes, excerpts)
  skipped = bytes.from - frames.from * @frame_size()
  prove every channels: List<List<u8>> {
    if @are_cut_from(excerpts, channels, bytes) {
      every at in 0..bytes.size() { block[skipped + at] == @byte_at(channels, bytes.from + at) }
    }
  } by {
    prove every at in 0..bytes.size() {
      block[skipped + at] == @byte_at(channels, bytes.from + at)
    } by {
      excerpts_suffice(self, bytes, excerpts, channels, skipped + at)
    }
  }

  copy block[skipped..skipped + bytes.size()]
}

// Returns the whole frames that the span touches, with silence for the samples that it misses.
fn Layout.assemble_frames(self, bytes: Span, excerpts: [List<u8>]) -> List<u8> {
  require excerpts.size == @tracks.size
  claim result.size == @frames_of(bytes).size() * (@tracks.size * @width)
  claim every at, byte in result { byte == @excerpt_byte_at(bytes, excerpts, at) }

  (frames, frame_size) = (@frames_of(bytes), @frame_size())
  var block = List.filled(frames.size() * frame_size, u8(0))
  for output, track in @tracks {
    invariant every at, byte in block {
      byte
        == if at % frame_size < output * @width { @excerpt_byte_at(bytes, excerpts, at) } else { 0 }
    }

    samples = @samples_in(output, bytes)
    (first_frame, count) = (max(track.offset + samples.from - frames.from, 0), samples.size())
    spread(edit block, frame_size, first_frame, output * @width, excerpts[output], count, @width)
  }

  block
}

// Copies `count` samples into as many frames of the block, each at the same column of its frame.
fn spread(
  edit block: [u8],
  frame_size: Size,
  first_frame: Size,
  column: Size,
  samples: [u8],
  count: Size,
  width: Width,
) {
  require column + width <= frame_size and samples.size == count * width
  claim every at, byte in block {
    byte
      == if first_frame <= at / frame_size < first_frame + count
          and column <= at % frame_size < column + width {
            samples[(at / frame_size - first_frame) * width + at % frame_size - column]
          } else {
            (old block)[at]
          }
  }

  for sample in 0..count {
    start = (first_frame + sample) * frame_size + column
    block[start..start + width].copy_from(samples[sample * width..sample * width + width])
  }
}
