// Downloads that take several blocks, and what may happen to their channels meanwhile.
import server/scenarios { TestClient, wait, write_bytes_until }
import ./helpers {
  add_piece, add_venue, current_path, file_path, get_range, has_body, noise, pins_json,
  request_head, seats_at, sign_up, upload, venue_json, with_server,
}
import ./sample_files { block_size }

with scenarios

// Two blocks and a bit of 24-bit samples, so no block begins on a sample.
const long_size = (2 * block_size + 1_000).round_up(3)

test "a channel of several blocks comes back whole, alone or as a file, and by ranges" {
  samples = noise(1, long_size)
  with_server(() => {
    ann = sign_up("ann")
    piece = add_piece(ann, "s24le")
    expect upload(ann, piece, "solo", 0, 0, samples).status() == 201
    expect has_body(ann.get("/pieces/{piece}/channels/solo"), 200, samples)

    // On one speaker, the WAV file is a header and then the channel.
    path = ann.get("/pieces/{piece}/venues/{add_venue(ann, seats_at([0]))}").text_at("wav.path")
    whole = get_range(ann, path, "0-79").bytes() + samples + List.filled(long_size % 2, u8(0))
    expect has_body(ann.get(path), 200, whole)
    for (from, upto) in [(79, 81 + block_size), (81, 81 + block_size), (block_size, whole.size)] {
      expect has_body(get_range(ann, path, "{from}-{upto - 1}"), 206, whole[from..upto])
    }
  })
}

// Asks for the path and reads nothing, so that the server is held up in its first block. After
// `meanwhile`, this reads until the server hangs up, and returns the body.
fn download_around(member: TestClient, path: Str, meanwhile: fn()) -> List<u8> {
  request = request_head(member, "GET", path)
  expect write_bytes_until("slow", request, 0s, _ => true).bytes().is_empty()
  wait(1s)

  meanwhile()
  wait(40s)  // This is long enough for files to be removed, and for the caller to be checked again.
  received = write_bytes_until("slow", "", 1m, reply => reply.is_closed()).bytes()
  (head, body) = received.cut_bytes("\r\n\r\n")
  expect head.starts_with("HTTP/1.1 200")
  copy body else []
}

// Publishes a long channel on the left and one sample on the right. Returns the piece, and its
// file for speakers that are left and right.
fn publish_long_and_short(composer: TestClient) -> (Text, List<u8>) {
  (piece, long) = (add_piece(composer, "s24le"), noise(1, long_size / 6 * 3))
  _ = upload(composer, piece, "long", 30, 0, long)
  _ = upload(composer, piece, "short", -30, 0, "abc")
  _ = composer.post("/pieces/{piece}/publish", "")
  var file = List<u8>()
  for sample in long.chunks(3) {
    file.extend(concat([sample, if file.is_empty() { "abc" } else { "\0\0\0" }]))
  }

  (piece, file)
}

type Harmless = rewire | pin | delete_venue | withdraw | replace_finished_channel

test "a download that has begun goes on unchanged if it keeps the channels that it still needs" {
  (change, is_current) = (each(Harmless.all), each(false, true))
  with_server(() => {
    (ann, tom) = (sign_up("ann"), sign_up("tom"))
    ((piece, file), venue) = (publish_long_and_short(ann), add_venue(tom, seats_at([30, -30])))
    path = file_path(tom, piece, venue)
    body = download_around(tom, if is_current { current_path(piece, venue) } else { path }, () => {
      reply = match change {
        :rewire => tom.put("/venues/{venue}", venue_json("Hall", seats_at([-30, 30])))
        :pin => tom.put("/pieces/{piece}/venues/{venue}/pins", pins_json([("long", "at -30")]))
        :delete_venue => tom.delete("/venues/{venue}")
        :withdraw => ann.post("/pieces/{piece}/withdraw", "")
        :replace_finished_channel => {
          _ = ann.post("/pieces/{piece}/withdraw", "")
          upload(ann, piece, "short", -30, 9, "xyz")
        }
      }

      expect reply.status() < 300
    })

    expect body.size == file.size and file.starts_with(body)
    expect tom.get(path).status() == if change is :rewire | :pin { 410 } else { 404 }
  })
}

type Harmful = replace_channel | delete_channel | delete_piece

test "a download breaks off, with no wrong byte, if a channel that it still needs goes" {
  (change, is_current) = (each(Harmful.all), each(false, true))
  with_server(() => {
    (ann, tom) = (sign_up("ann"), sign_up("tom"))
    ((piece, file), venue) = (publish_long_and_short(ann), add_venue(tom, seats_at([30, -30])))
    path = if is_current { current_path(piece, venue) } else { file_path(tom, piece, venue) }
    body = download_around(tom, path, () => {
      _ = ann.post("/pieces/{piece}/withdraw", "")
      reply = match change {
        :replace_channel => upload(ann, piece, "long", 30, 0, noise(2, file.size / 2))
        :delete_channel => ann.delete("/pieces/{piece}/channels/long")
        :delete_piece => ann.delete("/pieces/{piece}")
      }

      expect reply.status() < 300
      _ = ann.post("/pieces/{piece}/publish", "")  // so that there's a new file to be mixed in
    })

    expect 0 < body.size < file.size and file.starts_with(body)
  })
}

// Each stretch that's read for this venue takes several blocks, and none of them begins on a frame.
test "a channel comes back whole from a venue of many outputs" {
  (output_count, samples) = (200, noise(1, 3 * 5_000))
  var whole = List<u8>()
  for sample in samples.chunks(3) {
    whole.extend(concat([List.filled(3 * (output_count - 1), u8(0)), sample]))
  }

  with_server(() => {
    ann = sign_up("ann")
    piece = add_piece(ann, "s24le")
    _ = upload(ann, piece, "solo", 0, 0, samples)
    outputs = List.filled_by(output_count, n => if n == output_count - 1 { some(0) } else { none })
    path = file_path(ann, piece, add_venue(ann, seats_at(outputs)))
    expect has_body(ann.get(path), 200, whole)
    expect has_body(get_range(ann, path, "598-"), 206, whole[598..])
  })
}
