import codec
import ./interleave { Track }

fn layout_of(sample_format: SampleFormat, output_count: Size, frame_count: Size) -> Layout {
  track = Track { offset: frame_count - 1, sample_count: 1 }
  Layout { width: sample_format.width, tracks: List.filled(output_count, track) }
}

test "the header of three 24-bit outputs counts the padding after an odd size" {
  chunks = """
    52494646 76000000 57415645
    666d7420 28000000 feff 0300 80bb0000 80970600 0900 1800
      1600 1800 00000000 0100000000001000800000aa00389b71
    66616374 04000000 05000000
    64617461 2d000000
    """
  expect codec.hex(header(layout_of(:s24le, 3, 5), :s24le, 48_000))
    == chunks.words().list().join("")
}

test "floats are marked as floats, at the most outputs and the highest rate" {
  bytes = header(layout_of(:f32le, 1_024, 1), :f32le, 768_000)
  expect bytes.le16(22) == 1_024 and bytes.le32(28) == 3_145_728_000 and bytes.le16(32) == 4_096
  expect bytes.le32(44) == 3
}

test "a file becomes RF64 just when its size no longer fits" {
  largest = header(layout_of(:s16le, 1, 2_147_483_611), :s16le, 48_000)
  expect largest.starts_with("RIFF") and largest.le32(4) == 0xffff_fffe

  bytes = header(layout_of(:s16le, 1, 2_147_483_612), :s16le, 48_000)
  expect bytes.starts_with("RF64") and bytes.le32(4) == 0xffff_ffff and bytes[8..16] == "WAVEds64"
  expect bytes.le32(16) == 28 and bytes.le64(20) == u64(bytes.size - 8 + 4_294_967_224)
  expect bytes.le64(28) == 4_294_967_224 and bytes.le64(36) == 2_147_483_612
  expect bytes[48..96] == largest[12..60]
  expect bytes[bytes.size - 8..].starts_with("data") and bytes.le32(bytes.size - 4) == 0xffff_ffff
}
