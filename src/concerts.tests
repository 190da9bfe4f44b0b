import tasks
import server/scenarios { Reply, TestClient, becomes_true, count_files_containing, kill, start }
import ./helpers {
  Film, add_piece, add_venue, current_path, file_path, get_range, hall, has_body, pins_json,
  seats_at, sign_up, upload, venue_json, with_server, with_silence, without_kinds,
}

with scenarios

// Publishes two channels of two samples, of which the right one starts a sample late.
fn publish_duet(composer: TestClient) -> Text {
  piece = add_piece(composer)
  _ = upload(composer, piece, "left", 30, 0, "L1L2")
  _ = upload(composer, piece, "right", -30, 1, "R1R2")
  expect composer.post("/pieces/{piece}/publish", "").status() == 204
  piece
}

test "an arrangement says what each output plays, and how far that has moved" {
  with_server(() => {
    (piece, tom) = (publish_duet(sign_up("ann")), sign_up("tom"))
    plan = tom.get("/pieces/{piece}/venues/{add_venue(tom, seats_at([-45, none, 180, 20]))}")
    expect plan.json_at("outputs.0")
      == `{"output":1,"speaker":"at -45","channel":"right","change":15,"pinned":false}`
    expect plan.json_at("outputs.1")
      == `{"output":2,"speaker":null,"channel":null,"change":null,"pinned":false}`
    expect plan.json_at("outputs.2")
      == `{"output":3,"speaker":"at 180","channel":null,"change":null,"pinned":false}`
    expect plan.json_at("outputs.3")
      == `{"output":4,"speaker":"at 20","channel":"left","change":10,"pinned":false}`
    expect plan.int_at("total_change") == 25
  })
}

test "height counts in a change of direction" {
  with_server(() => {
    ann = sign_up("ann")
    piece = add_piece(ann)
    _ = ann.call_with_bytes(
      "PUT",
      "/pieces/{piece}/channels/sky?azimuth=0&elevation=70&offset=0",
      "ab",
    )
    dome = `{"name":"Dome","outputs":[{"name":"front","azimuth":0},`
      + `{"name":"top","azimuth":180,"elevation":80}]}`
    plan = ann.get("/pieces/{piece}/venues/{ann.post("/venues", dome).text_at("id")}")
    expect plan.text_at("outputs.1.channel") == "sky" and plan.int_at("total_change") == 30
  })
}

test "a venue with too few speakers is unsuitable" {
  with_server(() => {
    (piece, tom) = (publish_duet(sign_up("ann")), sign_up("tom"))
    refusal = tom.get("/pieces/{piece}/venues/{add_venue(tom, seats_at([0, none]))}")
    expect refusal.status() == 409 and refusal.contains("unsuitable_venue")
    expect refusal.contains("the piece needs 2 mains, and 1 is free")
  })
}

test "a channel plays only on a speaker of its own kind" {
  with_server(() => {
    film = Film()
    expect film.plays(20, "L1R1C1B1....")
    address = film.plan().text_at("raw.path")

    film.withdraw()
    film.remove("lfe")
    expect film.plays(10, "L1R1C1......")
    film.record("lfe", 10, "B1")
    expect film.in_venue(without_kinds(hall())).plays(0, "L1R1B1C1....")

    expect film.ann.get(address).status() == 410
    film.record("lfe", 10, "B1", kind: "sub")
    expect film.ann.get(address).status() == 200
  })
}

test "an unsuitable venue is told each kind that it has too few of" {
  with_server(() => {
    film = Film()
    expect film.in_venue(without_kinds(hall()))
      .is_unsuitable("the piece needs 1 sub, and 0 are free")
    expect film.in_venue([none])
      .is_unsuitable("the piece needs 3 mains, and 0 are free; it also needs 1 sub, and 0 are free")

    film.withdraw()
    for name in ["lfe", "fifth"] { film.record(name, 0, "ab") }
    expect film.is_unsuitable("the piece needs 5 mains, and 4 are free")
  })
}

test "only its composer can arrange a draft, once it has a channel" {
  with_server(() => {
    (ann, tom) = (sign_up("ann"), sign_up("tom"))
    piece = add_piece(ann)
    path = "/pieces/{piece}/venues/{add_venue(tom, seats_at([0]))}"
    expect ann.get(path).status() == 409
    _ = upload(ann, piece, "solo", 0, 0, "ab")
    expect ann.get(path).status() == 200 and tom.get(path).status() == 404
    expect ann.get("/pieces/{piece}/venues/nowhere").status() == 404
  })
}

// The duet on outputs that are right, unused and left.
const duet = with_silence("....L1R1..L2R2....")

test "the file takes a sample from each output in turn, and any range of it can be had" {
  with_server(() => {
    (piece, tom) = (publish_duet(sign_up("ann")), sign_up("tom"))
    path = file_path(tom, piece, add_venue(tom, seats_at([-30, none, 30])))
    whole = tom.get(path)
    expect whole.status() == 200 and whole.body == duet
    expect whole.header("accept-ranges") == "bytes"

    for (range, from, upto) in [("5-6", 5, 7), ("7-", 7, 18), ("-5", 13, 18), ("17-99", 17, 18)] {
      part = get_range(tom, path, range)
      expect part.status() == 206 and part.body == duet[from..upto]
      expect part.header("content-range") == "bytes {from}-{upto - 1}/18"
    }

    beyond = get_range(tom, path, "18-")
    expect beyond.status() == 416 and beyond.header("content-range") == "bytes */18"
    expect get_range(tom, path, "0-1,4-5").body == duet

    tag = whole.header("etag")
    expect tom.with_header("if-none-match", tag).get(path).status() == 304
    expect tom.with_header("if-match", `"other"`).get(path).status() == 412
    expect get_range(tom.with_header("if-range", tag), path, "4-5").body == "L1"
    expect get_range(tom.with_header("if-range", `"other"`), path, "4-5").body == duet
    expect tom.call("HEAD", path, "").header("content-length") == "18"
  })
}

test "a WAV file is a header, the same samples and padding, wherever it's split" {
  with_server(() => {
    ann = sign_up("ann")
    piece = add_piece(ann, "s24le")
    _ = upload(ann, piece, "solo", 0, 1, "abcdef")
    plan = ann.get("/pieces/{piece}/venues/{add_venue(ann, seats_at([0]))}")
    (path, size) = (plan.text_at("wav.path"), plan.int_at("wav.size"))
    whole = ann.get(path)
    expect whole.header("content-type") == "audio/wav"
    expect whole.bytes().size == size and whole.bytes().le32(4) == u32(size - 8)
    expect whole.bytes()[size - 18..] == "data\t\0\0\0\0\0\0abcdef\0"

    for split in 1..size {
      (start, rest) = (get_range(ann, path, "0-{split - 1}"), get_range(ann, path, "{split}-"))
      expect start.bytes() + rest.bytes() == whole.bytes()
    }

    expect ann.get(path.replace(".wav", ".raw")).status() == 410
    expect ann.get(path.replace(".wav", ".mp3")).status() == 404
  })
}

test "a WAV file tells a player the piece's own rate, sample size and kind of number" {
  // WAV's code for integers is 1, and its code for floats is 3.
  formats = [("s16le", 16, 1), ("s24le", 24, 1), ("s32le", 32, 1), ("f32le", 32, 3)]
  with_server(() => {
    ann = sign_up("ann")
    venue = add_venue(ann, seats_at([0, none, 180]))
    for (sample_format, bits, code) in formats {
      for rate in [1, 44_100, 96_000, 768_000] {
        piece = add_piece(ann, sample_format, rate)
        _ = upload(ann, piece, "solo", 0, 0, "twelve bytes")
        wav = ann.get(ann.get("/pieces/{piece}/venues/{venue}").text_at("wav.path")).bytes()
        frame_size = 3 * bits / 8
        expect wav[8..16] == "WAVEfmt " and wav.le16(22) == 3 and wav.le16(32) == u16(frame_size)
        expect wav.le32(24) == u32(rate) and wav.le32(28) == u32(rate * frame_size)
        expect wav.le16(34) == u16(bits) and wav.le16(38) == u16(bits) and wav.le32(44) == u32(code)
      }
    }
  })
}

test "a file's address outlasts a restart, and any edit that leaves its bytes alone" {
  with_server(() => {
    (piece, tom) = (publish_duet(sign_up("ann")), sign_up("tom"))
    venue = add_venue(tom, seats_at([-30, none, 30]))
    path = file_path(tom, piece, venue)
    _ = tom.put("/venues/{venue}", venue_json("Renamed", seats_at([-40, 180, 40])))
    kill()
    start([])
    expect tom.get(path).body == duet
  })
}

type Edit = rewire | add_output | new_samples | new_offset | new_direction | remove_channel | pin

fn edit_duet(ann: TestClient, piece: Str, venue: Str, change: Edit) -> Reply {
  _ = ann.post("/pieces/{piece}/withdraw", "")
  match change {
    :rewire => ann.put("/venues/{venue}", venue_json("Hall", seats_at([30, none, -30])))
    :add_output => ann.put("/venues/{venue}", venue_json("Hall", seats_at([-30, none, 30, none])))
    :new_samples => upload(ann, piece, "left", 30, 0, "M1M2")
    :new_offset => upload(ann, piece, "left", 30, 1, "L1L2")
    :new_direction => upload(ann, piece, "left", -90, 0, "L1L2")
    :remove_channel => ann.delete("/pieces/{piece}/channels/left")
    :pin => ann.put("/pieces/{piece}/venues/{venue}/pins", pins_json([("left", "at -30")]))
  }
}

test "ranges that race with an edit have the old bytes or fail, and afterward the address is gone" {
  set_time_limit(120s)
  change = each(Edit.all)
  with_server(() => {
    ann = sign_up("ann")
    (piece, venue) = (publish_duet(ann), add_venue(ann, seats_at([-30, none, 30])))
    path = file_path(ann, piece, venue)
    (edited, parts) = simulate(only: [], () => {
      tasks.all(
        () => edit_duet(ann, piece, venue, change),
        () => List.filled_by(3, i => get_range(ann, path, "{i * 6}-{i * 6 + 5}")),
      )
    })

    expect edited.status() < 300
    for i, part in parts {
      expect part.status() == 410 or (part.status() == 206 and part.body == duet[i * 6..i * 6 + 6])
    }

    expect get_range(ann, path, "0-5").status() == 410
    expect ann.get(file_path(ann, piece, venue)).body != duet
  })
}

test "the current file, as it races with an edit, is the whole of the old one or the new one" {
  set_time_limit(120s)
  change = each(Edit.all)
  with_server(() => {
    ann = sign_up("ann")
    (piece, venue) = (publish_duet(ann), add_venue(ann, seats_at([-30, none, 30])))
    address = current_path(piece, venue)
    resuming = ann.with_header("if-range", ann.get(address).header("etag"))
    (edited, wholes, parts) = simulate(only: [], () => {
      tasks.all(
        () => edit_duet(ann, piece, venue, change),
        () => List.filled_by(6, _ => ann.get(address)),
        () => List.filled_by(6, i => get_range(resuming, address, "{i * 3}-{i * 3 + 2}")),
      )
    })

    new = ann.get(file_path(ann, piece, venue)).body
    expect edited.status() < 300 and new != duet and has_body(ann.get(address), 200, new)
    for whole in wholes {
      expect has_body(whole, 200, duet) or has_body(whole, 200, new)
    }

    for i, part in parts {
      expect has_body(part, 206, duet[i * 3..i * 3 + 3]) or has_body(part, 200, new)
    }
  })
}

test "whatever fails, a download that completes has the right bytes" {
  set_time_limit(120s)
  with_server(() => {
    (piece, tom) = (publish_duet(sign_up("ann")), sign_up("tom"))
    path = file_path(tom, piece, add_venue(tom, seats_at([-30, none, 30])))
    parts = simulate(() => tasks.map_index(3, i => get_range(tom, path, "{i * 6}-{i * 6 + 5}")))
    for i, part in parts {
      if part.end is :status(206) { expect part.body == duet[i * 6..i * 6 + 6] }
    }

    expect tom.get(path).body == duet
  })
}

test "samples are stored once and never combined, and go with their piece or their composer" {
  closes_account = each(false, true)
  with_server(() => {
    (ann, tom) = (sign_up("ann"), sign_up("tom"))
    piece = publish_duet(ann)
    paths = [
      file_path(tom, piece, add_venue(tom, seats_at([30, -30]))),
      file_path(tom, piece, add_venue(tom, seats_at([-30, 30]))),
    ]
    expect tom.get(paths[0]).contains("L2R1") and tom.get(paths[1]).contains("R1L2")
    expect count_files_containing("L1L2") == 1 and count_files_containing("R1R2") == 1
    expect count_files_containing("L2R1") == 0 and count_files_containing("R1L2") == 0

    expect ann.delete(if closes_account { "/me" } else { "/pieces/{piece}" }).status() == 204
    expect becomes_true(
      1m,
      () => count_files_containing("L1L2") + count_files_containing("R1R2") == 0,
    )
    expect tom.get(paths[0]).status() == 404
  })
}
