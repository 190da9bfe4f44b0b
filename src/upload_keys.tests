// Uploads that are sent again under their idempotency-key.
import tasks
import server/scenarios { Reply, close, day, power_loss, set_disk_fault, start, wait, write }
import ./helpers {
  Film, has_body, has_files_for, is_refused, request_head, seats_at, sign_up, upload, venue_json,
  with_server,
}

with scenarios

// Uploads the channel `solo`.
fn Film.send(self, key: Str, samples: Str, azimuth: Int = 0) -> Reply {
  upload(@ann.with_header("idempotency-key", key), @piece, "solo", azimuth, 0, samples)
}

fn Film.solo(self) -> Text { @ann.get(@channel("solo")).body }

test "a late repeat gets the first reply, and leaves the newer upload alone" {
  with_server(() => {
    film = Film.stereo_draft()
    first = film.send("a", "S1")
    expect first.status() == 201 and film.send("b", "S2").status() == 200
    start([])
    expect has_body(film.send("a", "S1"), 201, first.bytes())
    wait(10s)
    expect film.solo() == "S2" and has_files_for(3)

    expect is_refused(film.send("a", "S3"), 409, "key_reused")
    expect is_refused(film.send("a", "S1", azimuth: 10), 409, "key_reused")
    expect film.send("c", "odd").status() == 400 and film.send("c", "S4").status() == 200
    expect upload(film.ann, film.piece, "solo", 0, 0, "S1").status() == 200 and film.solo() == "S1"
  })
}

test "a repeat has to give the same parameters in the same order" {
  with_server(() => {
    film = Film.stereo_draft()
    (keyed, path) = (film.ann.with_header("idempotency-key", "a"), film.channel("solo"))
    expect keyed.call_with_bytes("PUT", "{path}?azimuth=0&offset=0", "S1").status() == 201
    reordered = keyed.call_with_bytes("PUT", "{path}?offset=0&azimuth=0", "S1")
    expect is_refused(reordered, 409, "key_reused")
    expect keyed.call_with_bytes("PUT", "{path}?azimuth=0&offset=0&x=1", "S1").status() == 400
  })
}

test "a repeat gets the first reply even if the piece and the disk have no room for it" {
  set_time_limit(120s)
  with_server(() => {
    film = Film.stereo_draft()
    first = film.send("a", "S1")
    film.remove("solo")
    for n in 2..256 { film.record("{n}", 0, "ab") }
    expect is_refused(film.send("b", "S1"), 409, "too_many_channels")
    wait(10s)
    set_disk_fault(:full, optional: true)
    expect has_body(film.send("a", "S1"), 201, first.bytes()) and has_files_for(256)
    expect film.ann.get(film.channel("solo")).status() == 404
  })
}

test "a key is its member's own, and lasts a day, whatever becomes of the piece" {
  with_server(() => {
    film = Film.stereo_draft()
    first = film.send("a", "S1")
    expect Film { ..film, ann: film.tom }.send("a", "S1").status() == 404
    expect is_refused(Film { ..film, piece: "other" }.send("a", "S1"), 409, "key_reused")
    film.publish()
    wait(23h)
    expect has_body(film.send("a", "S1"), 201, first.bytes())
    wait(2h)
    expect is_refused(film.send("a", "S1"), 409, "published")
  })
}

test "an upload that's cut off doesn't use up its key" {
  with_server(() => {
    film = Film.stereo_draft()
    path = "{film.channel("solo")}?azimuth=0&offset=0"
    head = request_head(film.ann.with_header("idempotency-key", "a"), "PUT", path, 4)
    _ = write("cut", head + "S1", 1s)
    close("cut")
    expect film.send("a", "S2").status() == 201 and film.solo() == "S2"
  })
}

test "a repeat that outlasts its key or its 8 hours gets 503, and changes nothing" {
  set_time_limit(120s)
  (age, sample_count) = each((23h, 100), (1s, 1_000))
  with_server(() => {
    film = Film.stereo_draft()
    _ = film.send("a", "S1".repeat(sample_count))
    _ = film.send("b", "S2")
    wait(age)
    path = "{film.channel("solo")}?azimuth=0&offset=0"
    keyed = film.ann.with_header("idempotency-key", "a")
    var replies = write("slow", request_head(keyed, "PUT", path, 2 * sample_count), 1s)
    while replies[0].end is :gave_up { replies = write("slow", "S1", 55s) }
    expect replies[0].status() == 503 and replies[0].contains("the upload took too long")
    expect film.solo() == "S2"
  })
}

type Key = a | b | c

table Upload | channel: Str | azimuth: Int | samples: Str {
  first      | "solo"       | 0            | "S1"
  second     | "solo"       | 0            | "S2"
  moved      | "solo"       | 10           | "S1"
  renamed    | "duo"        | 0            | "S1"
  not_whole  | "solo"       | 0            | "odd"
  not_raw    | "solo"       | 0            | "fLaC"
}

type Edit = put(Upload) | remove_solo | rewire

fn Edit.send(self, film: Film, key: Key?) -> Reply {
  ann = if key is some(given) {
    film.ann.with_header("idempotency-key", given.name)
  } else {
    film.ann
  }

  match self {
    :put(sent) => upload(ann, film.piece, sent.channel, sent.azimuth, 0, sent.samples)
    :remove_solo => ann.delete(film.channel("solo"))
    :rewire => ann.put("/venues/{film.venue}", venue_json("Hall", seats_at([0])))
  }
}

type Edits = List<(Edit, Key?)> where it.size <= 6

// The drawn edits are sent in order, and then again from last to first, after a restart.
test "an edit under a key is made at most once, and the key then gives its first reply" (
  edits: Edits,
) {
  set_time_limit(120s)
  with_server(() => {
    ann = sign_up("ann")
    film = Film.empty(ann, ann, seats_at([0]))
    var channels = Map<Text, Upload>(), used = Map<Key, (Edit, Reply)>()
    for step, (change, key) in edits + edits.reversed() {
      if step == edits.size { start([]) }
      reply = change.send(film, key)
      if key is some(given) and used.get(given) is some((first_change, first)) {
        expect if change == first_change {
          has_body(reply, first.status(), first.bytes())
        } else {
          is_refused(reply, 409, "key_reused")
        }
      } else {
        expect reply.status() == match change {
          :put(:not_whole) => 400
          :put(:not_raw) => 415
          :put(sent) => if channels.has(sent.channel) { 200 } else { 201 }
          :remove_solo => if channels.swap_remove("solo") is none { 404 } else { 204 }
          :rewire => 200
        }

        if reply.status() < 300 {
          if change is :put(sent) { channels[sent.channel] = sent }
          if key is some(given) { used[given] = (change, reply) }
        }
      }

      piece = ann.get("/pieces/{film.piece}")
      expect piece.int_at("channels.size") == channels.size
      for at in 0..channels.size {
        kept = channels.get(piece.text_at("channels.{at}.name")) else panic("it was removed")
        expect piece.int_at("channels.{at}.azimuth") == kept.azimuth
        expect ann.get(film.channel(kept.channel)).body == kept.samples
      }
    }

    wait(10s)
    expect has_files_for(channels.size)
  })
}

test "a repeat that's still arriving when a newer upload is made doesn't undo it" {
  with_server(() => {
    film = Film.stereo_draft()
    slow = Film { ..film, ann: film.ann.with_slow_body(20s) }
    (late, first) = tasks.all(
      () => slow.send("a", "S1".repeat(100)),
      () => {
        wait(5s)
        reply = film.send("a", "S1".repeat(100))
        expect film.send("b", "S2").status() == 200
        reply
      },
    )

    expect first.status() == 201 and has_body(late, 201, first.bytes())
    wait(10s)
    expect film.solo() == "S2" and has_files_for(3)
  })
}

test "whatever fails as an upload is sent twice at once, it's made only once" {
  set_time_limit(120s)
  with_server(() => {
    film = Film.stereo_draft()
    replies = simulate(() => tasks.map_index(2, _ => film.send("a", "S1")))
    retry = film.send("a", "S1")
    expect retry.status() == 201 and film.solo() == "S1"
    for reply in replies {
      if reply.end is :status(200..=299) { expect has_body(reply, 201, retry.bytes()) }
    }

    expect film.send("b", "S2").status() == 200
    power_loss()
    start([])
    expect has_body(film.send("a", "S1"), 201, retry.bytes())
    wait(day)
    expect film.solo() == "S2" and has_files_for(3)
  })
}
