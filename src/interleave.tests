fn cut(layout: Layout, channels: [List<u8>], from: Size, upto: Size) -> List<u8> {
  bytes = Span { from, upto }
  excerpts = List.filled_by(channels.size, output => {
    needed = layout.needed(output, bytes)
    copy channels[output][needed.from..needed.upto]
  })

  layout.assemble(bytes, excerpts)
}

test "outputs take turns, with silence before, after and beside the channels" {
  tracks: Tracks = [Track { offset: 1, sample_count: 2 }, Track {}, Track { sample_count: 2 }]
  layout = Layout { width: 2, tracks }
  channels: List<List<u8>> = [[1, 2, 3, 4], [], [5, 6, 7, 8]]
  expect layout.size() == 18
  expect cut(layout, channels, 0, 18) == [0, 0, 0, 0, 5, 6, 1, 2, 0, 0, 7, 8, 3, 4, 0, 0, 0, 0]
  expect cut(layout, channels, 5, 13) == [6, 1, 2, 0, 0, 7, 8, 3]
}

test "the end of the longest layout is assembled without the rest" {
  last = Track { offset: 100_000_000_000, sample_count: 1 }
  layout = Layout { width: 4, tracks: List.filled(1_023, Track {}) + [last] }
  channels = List.filled(1_023, List<u8>()) + [[1, 2, 3, 4]]
  expect layout.size() == 409_600_000_004_096
  expect cut(layout, channels, layout.size() - 5, layout.size()) == [0, 1, 2, 3, 4]
}

type Few = Int where 0 <= it <= 4
type FewTracks = List<(Few, Few)> where 1 <= it.size <= 3

test "every range agrees with a plain interleaving" (width: Width, shapes: FewTracks) {
  tracks = shapes.map(((offset, sample_count)) => Track { offset, sample_count })
  channels = List.filled_by(tracks.size, output => {
    List.filled_by(tracks[output].sample_count * width, at => u8(1 + output * 20 + at))
  })

  // Pad each channel with silence, and deal out a sample from each in turn.
  frame_count = shapes.map(((offset, count)) => offset + count).max() else 0
  var padded = List<List<u8>>(), whole = List<u8>()
  for output, track in tracks {
    padded.push(List.filled(track.offset * width, u8(0)) + channels[output])
    padded[output].grow_to(frame_count * width, 0)
  }

  for frame in 0..frame_count {
    for channel in padded { whole.extend(channel.chunk(frame, width)) }
  }

  layout = Layout { width, tracks }
  expect layout.size() == whole.size
  for from in 0..=whole.size {
    for upto in from..=whole.size {
      expect cut(layout, channels, from, upto) == whole[from..upto]
    }
  }
}

test "a range needs nothing of a channel that it passes by in its first or last frame" {
  layout = Layout { width: 2, tracks: List.filled(3, Track { sample_count: 2 }) }
  needed = List.filled_by(3, output => layout.needed(output, Span { from: 5, upto: 7 }))
  expect needed[0] == Span { from: 2, upto: 4 } and needed[2] == Span { from: 0, upto: 2 }
  expect needed[1].size() == 0
}
