import ./direction { Direction }
import ./piece { Channel }
import ./samples { SampleFormat, SampleRate }
import ./venue { Speaker }

fn wav_name(sample_format: SampleFormat, sample_rate: SampleRate) -> Text {
  var piece = Piece { title: "Rain", sample_rate, sample_format }
  file = SampleFile { id: "a", size: 12, sha256: "" }
  direction = Direction { azimuth: 0.0, elevation: 0.0 }
  piece.put_channel("solo", Channel { direction, offset: 0, file })
  venue = Venue { name: "Hall", outputs: [Speaker { name: "front", azimuth: 0.0 }] }
  ConcertFile(arrangement.arrange(piece, venue, []), :wav).name()
}

// No route changes a piece's rate or format yet, so no scene would notice this.
test "files that differ only in their headers have different names" {
  expect wav_name(:s32le, 48_000) != wav_name(:s32le, 44_100)
  expect wav_name(:s32le, 48_000) != wav_name(:f32le, 48_000)
}
