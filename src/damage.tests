// Channels whose bytes have been changed on the disk.
import server/scenarios { Reply, TestClient, kill, read_file_bytes, start, write_file }
import ./helpers {
  add_piece, add_venue, file_path, get_range, has_body, noise, samples_path, sign_up, upload,
  with_server,
}

with scenarios

fn change_byte(path: Str, at: Size) {
  var bytes = read_file_bytes(path) else panic("there's no such file")
  bytes[at] ^= 1
  write_file(path, bytes)
}

fn is_refused_as_damaged(reply: Reply, name: Str) -> Bool {
  reply.end is :status(500)
    and reply.text_at("error") == "damaged_channel"
    and reply.text_at("channel") == name
}

// Whether the reply broke off, with nothing but the start of these bytes.
fn breaks_off_within(reply: Reply, bytes: [u8]) -> Bool {
  reply.end is :truncated and bytes.starts_with(reply.bytes())
}

test "a damaged channel isn't sent in any form, until it's uploaded again" {
  with_server(() => {
    ann = sign_up("ann")
    piece = add_piece(ann)
    _ = upload(ann, piece, "x", 0, 0, "L1L2L3L4")
    plan = ann.get("/pieces/{piece}/venues/{add_venue(ann, [0])}")
    (raw, wav) = (plan.text_at("raw.path"), plan.text_at("wav.path"))
    write_file(samples_path(piece, "x"), "L1XXL3L4")
    for _ in 0..2 {
      for path in [raw, wav, "/pieces/{piece}/channels/x"] {
        expect is_refused_as_damaged(ann.get(path), "x")
      }

      expect is_refused_as_damaged(get_range(ann, raw, "2-3"), "x")
      kill()
      start([])
    }

    expect upload(ann, piece, "x", 0, 0, "L1L2L3L4").status() == 200
    expect has_body(ann.get(raw), 200, "L1L2L3L4")
  })
}

test "a long channel is sent as far as its damage, and ranges away from that still work" {
  set_time_limit(120s)
  samples = noise(1, 16 << 20)
  with_server(() => {
    ann = sign_up("ann")
    piece = add_piece(ann)
    _ = upload(ann, piece, "x", 0, 0, samples)
    raw = file_path(ann, piece, add_venue(ann, [0]))
    change_byte(samples_path(piece, "x"), 12_000_000)
    expect has_body(get_range(ann, raw, "0-999"), 206, samples[..1_000])
    expect is_refused_as_damaged(get_range(ann, raw, "12000000-12000001"), "x")
    expect has_body(get_range(ann, raw, "14097154-"), 206, samples[14_097_154..])
    for path in [raw, "/pieces/{piece}/channels/x"] {
      expect breaks_off_within(ann.get(path), samples[..12_000_000])
    }
  })
}
