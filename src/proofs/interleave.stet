// Why the excerpts are enough to assemble some frames.
part of interleave

// Like `byte_at`, but from the excerpts, and counting from the start of the first frame.
spec fn Layout.excerpt_byte_at(self, frames: Span, excerpts: [List<u8>], at: Int) -> u8 {
  frame_size = @tracks.size * @width
  (frame, column) = (at / frame_size, at % frame_size)
  (output, byte) = (column / @width, column % @width)
  track = @tracks.get(output) else return 0
  excerpt = excerpts.get(output) else return 0
  excerpt.get((frame - max(track.offset - frames.from, 0)) * @width + byte) else 0
}

proof fn excerpts_suffice(
  layout: Layout,
  frames: Span,
  excerpts: [List<u8>],
  channels: [List<u8>],
  at: Int,
) {
  require excerpts.size == channels.size == layout.tracks.size
  require every output, channel in channels {
    samples = layout.tracks[output].samples_in(frames)
    channel.size == layout.tracks[output].sample_count * layout.width
      and excerpts[output] == channel[samples.from * layout.width..samples.upto * layout.width]
  }

  require 0 <= at < (frames.upto - frames.from) * (layout.tracks.size * layout.width)
  claim layout.excerpt_byte_at(frames, excerpts, at)
    == layout.byte_at(channels, frames.from * (layout.tracks.size * layout.width) + at)

  frame_size = layout.tracks.size * layout.width
  prove (frames.from * frame_size + at) / frame_size == frames.from + at / frame_size
  prove (frames.from * frame_size + at) % frame_size == at % frame_size
  prove 0 <= at / frame_size < frames.upto - frames.from
  prove 0 <= at % frame_size / layout.width < layout.tracks.size
}
