// Uploads that are sent again under their idempotency-key.
import server/scenarios { Reply, start, wait }
import ./helpers { Film, has_body, has_files_for, is_refused, upload, with_server }

with scenarios

// Uploads the channel `solo`.
fn Film.send(self, key: Str, samples: Str, azimuth: Int = 0) -> Reply {
  upload(@ann.with_header("idempotency-key", key), @piece, "solo", azimuth, 0, samples)
}

fn Film.solo(self) -> Text { @ann.get(@channel("solo")).body }

fn draft() -> Film {
  film = Film.stereo()
  film.withdraw()
  film
}

test "a late repeat gets the first reply, and leaves the newer upload alone" {
  with_server(() => {
    film = draft()
    first = film.send("a", "S1")
    expect first.status() == 201 and film.send("b", "S2").status() == 200
    start([])
    expect has_body(film.send("a", "S1"), 201, first.bytes())
    wait(10s)
    expect film.solo() == "S2" and has_files_for(3)

    expect is_refused(film.send("a", "S3"), 409, "key_reused")
    expect is_refused(film.send("a", "S1", azimuth: 10), 409, "key_reused")
    expect film.send("c", "odd").status() == 400 and film.send("c", "S4").status() == 200
    expect upload(film.ann, film.piece, "solo", 0, 0, "S1").status() == 200 and film.solo() == "S1"
  })
}
