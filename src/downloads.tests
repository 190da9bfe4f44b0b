// Downloads that take several blocks, and what may happen to their channels meanwhile.
import json
import server/scenarios { Reply, TestClient, remove_file, stored_rows, write_file }
import ./helpers { add_piece, add_venue, file_path, get_range, noise, sign_up, upload, with_server }
import ./sample_files { block_size }

with scenarios

// Two blocks and a bit of 24-bit samples, so no block begins on a sample.
const long_size = (2 * block_size + 1_000).round_up(3)

// Says whether the bytes are right, so that a failure doesn't print megabytes.
fn has_body(reply: Reply, status: Int, expected: [u8]) -> Bool {
  reply.end == :status(status) and reply.bytes() == expected
}

test "a channel of several blocks comes back whole, alone or as a file, and by ranges" {
  samples = noise(1, long_size)
  with_server(() => {
    ann = sign_up("ann")
    piece = add_piece(ann, "s24le")
    expect upload(ann, piece, "solo", 0, 0, samples).status() == 201
    expect has_body(ann.get("/pieces/{piece}/channels/solo"), 200, samples)

    // On one speaker, the WAV file is a header and then the channel.
    path = ann.get("/pieces/{piece}/venues/{add_venue(ann, [0])}").text_at("wav.path")
    whole = get_range(ann, path, "0-79").bytes() + samples + List.filled(long_size % 2, u8(0))
    expect has_body(ann.get(path), 200, whole)
    for (from, upto) in [(79, 81 + block_size), (81, 81 + block_size), (block_size, whole.size)] {
      expect has_body(get_range(ann, path, "{from}-{upto - 1}"), 206, whole[from..upto])
    }
  })
}

// Where the only stored channel is on the server's disk.
fn solo_file() -> Text {
  row = json.parse(stored_rows("pieces")[0].value)
  "data/channels/{row.at("row").at("channels").at("solo").at("file").at("id").text()}"
}

test "a channel whose file has lost its end is never filled out with silence" {
  kept = each("", "L1", "L1L2L")
  with_server(() => {
    ann = sign_up("ann")
    piece = add_piece(ann)
    _ = upload(ann, piece, "solo", 0, 0, "L1L2L3")
    path = file_path(ann, piece, add_venue(ann, [0]))
    write_file(solo_file(), kept)
    expect ann.get("/pieces/{piece}/channels/solo").status() == 500
    expect ann.get(path).status() == 500 and get_range(ann, path, "4-5").status() == 500
  })
}

test "a download that has begun breaks off where its channel's file has been cut" {
  samples = noise(1, long_size)
  with_server(() => {
    ann = sign_up("ann")
    piece = add_piece(ann, "s24le")
    _ = upload(ann, piece, "solo", 0, 0, samples)
    write_file(solo_file(), samples[..long_size - 1])
    for path in ["/pieces/{piece}/channels/solo", file_path(ann, piece, add_venue(ann, [0]))] {
      reply = ann.get(path)
      expect reply.end is :truncated and reply.bytes().size >= block_size
      expect samples.starts_with(reply.bytes())
    }
  })
}

test "a channel whose file is missing isn't served, until the file is restored" {
  with_server(() => {
    ann = sign_up("ann")
    piece = add_piece(ann)
    _ = upload(ann, piece, "solo", 0, 0, "L1L2")
    paths = ["/pieces/{piece}/channels/solo", file_path(ann, piece, add_venue(ann, [0]))]
    remove_file(solo_file())
    for path in paths { expect ann.get(path).status() == 503 }
    write_file(solo_file(), "L1L2")
    for path in paths { expect ann.get(path).body == "L1L2" }
  })
}
