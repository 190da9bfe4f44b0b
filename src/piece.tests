test "a full piece takes a replacement, but no new channel" {
  var piece = Piece { title: "Rain", sample_rate: 48_000, sample_format: :s16le }
  direction = Direction { azimuth: 0.0, elevation: 0.0 }
  channel = Channel { direction, offset: 0, file: SampleFile { id: "a", size: 2, sha256: "" } }
  for i in 0..256 { piece.put_channel("{i}", channel) }
  expect piece.put_channel("0", channel) succeeds
  expect piece.put_channel("256", channel) fails error.Error { status: 409, .. }
}
