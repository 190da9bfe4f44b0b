// Why the excerpts are enough to assemble some frames.
part of interleave

// Like `byte_at`, but from the excerpts, and counting from the start of the first frame.
spec fn Layout.excerpt_byte_at(self, bytes: Span, excerpts: [List<u8>], at: Int) -> u8 {
  frame_size = @tracks.size * @width
  (frame, column) = (at / frame_size, at % frame_size)
  (output, byte) = (column / @width, column % @width)
  track = @tracks.get(output) else return 0
  excerpt = excerpts.get(output) else return 0
  first_frame = max(track.offset + @samples_in(output, bytes).from - bytes.from / frame_size, 0)
  excerpt.get((frame - first_frame) * @width + byte) else 0
}

proof fn excerpts_suffice(
  layout: Layout,
  bytes: Span,
  excerpts: [List<u8>],
  channels: [List<u8>],
  at: Int,
) {
  require excerpts.size == channels.size == layout.tracks.size
  require every output, channel in channels {
    samples = layout.samples_in(output, bytes)
    channel.size == layout.tracks[output].sample_count * layout.width
      and excerpts[output] == channel[samples.from * layout.width..samples.upto * layout.width]
  }

  require at >= 0 and bytes.from <= layout.start_of(bytes) + at < bytes.upto
  claim layout.excerpt_byte_at(bytes, excerpts, at)
    == layout.byte_at(channels, layout.start_of(bytes) + at)

  frame_size = layout.tracks.size * layout.width
  position = layout.start_of(bytes) + at
  (frame, column) = (position / frame_size, position % frame_size)
  prove frame == bytes.from / frame_size + at / frame_size
  prove column == at % frame_size
  prove 0 <= column / layout.width < layout.tracks.size
  prove bytes.from / frame_size <= frame <= bytes.upto / frame_size
  prove frame > bytes.from / frame_size or column >= bytes.from % frame_size
  prove frame < bytes.upto / frame_size or column < bytes.upto % frame_size
}

// Where the span's first frame begins.
spec fn Layout.start_of(self, bytes: Span) -> Int {
  bytes.from / (@tracks.size * @width) * (@tracks.size * @width)
}

proof fn samples_overlap(layout: Layout, output: Size, bytes: Span) {
  require output < layout.tracks.size
  claim if layout.samples_in(output, bytes) returns samples and samples.from < samples.upto {
    bytes.from < layout.position_of(output, samples.from) + layout.width
      and layout.position_of(output, samples.upto - 1) < bytes.upto
  }
}
