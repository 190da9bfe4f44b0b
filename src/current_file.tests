// The addresses file.raw and file.wav, which give a piece's file as it's arranged at the time.
import server/scenarios { Reply, anonymous, kill, start }
import ./helpers {
  Film, add_piece, get_range, hall, hall_json, has_body, with_server, without_kinds,
}

with scenarios

// Each dot stands for a zero byte.
fn plays(reply: Reply, samples: Str) -> Bool { has_body(reply, 200, samples.replace(".", "\0")) }

test "the address gives the arrangement's file without asking for that first, and after a restart" {
  with_server(() => {
    film = Film()
    for _ in 0..2 {
      (raw, wav) = (film.tom.get(film.address("raw")), film.tom.get(film.address("wav")))
      expect plays(raw, "L1R1C1B1....")
      expect raw.header("content-type") == "application/octet-stream"
      expect has_body(wav, 200, film.tom.get(film.plan().text_at("wav.path")).bytes())
      expect wav.header("content-type") == "audio/wav"

      // A cached copy would outlast an edit.
      expect raw.header("cache-control") == "private, no-store"
      kill()
      start([])
    }
  })
}

test "the address follows an edit, where the arrangement's path is gone" {
  with_server(() => {
    film = Film()
    noted = film.plan().text_at("raw.path")
    film.pin([("centre", "L")])
    expect plays(film.tom.get(film.address()), "C1R1L1B1....")
    expect film.tom.get(noted).status() == 410
  })
}

test "the address needs a token, and only gives a draft to its composer" {
  with_server(() => {
    film = Film()
    film.withdraw()
    hidden = film.tom.get(film.address())
    missing = film.tom.get(Film { ..film, piece: "nothing" }.address())
    expect missing.status() == 404 and has_body(hidden, 404, missing.bytes())

    film.upload("left", "azimuth=30", "L2")
    expect plays(film.ann.get(film.address()), "L2R1C1B1....")
    film.publish()
    expect plays(film.tom.get(film.address()), "L2R1C1B1....")
    for ending in ["raw", "wav"] { expect anonymous().get(film.address(ending)).status() == 401 }
  })
}

// Checks that both files get the arrangement's own refusal, and returns it.
fn Film.refusal(self, status: Int) -> Reply {
  plan = @plan()
  for ending in ["raw", "wav"] {
    expect plan.status() == status and has_body(@ann.get(@address(ending)), status, plan.bytes())
  }

  plan
}

test "the address is refused as the arrangement is" {
  with_server(() => {
    film = Film()
    empty = Film { ..film, piece: add_piece(film.ann) }
    expect empty.refusal(409).text_at("error") == "no_channels"
    expect film.in_venue(without_kinds(hall())).refusal(409).text_at("error") == "unsuitable_venue"

    film.pin([("centre", "Solo")])
    renamed = hall_json(hall()).replace("Solo", "Voice")
    expect film.tom.put("/venues/{film.venue}", renamed).status() == 200
    broken = film.refusal(409)
    expect broken.text_at("error") == "broken_pin" and broken.text_at("channel") == "centre"

    expect film.tom.delete("/venues/{film.venue}").status() == 204
    _ = film.refusal(404)
  })
}

test "any other ending gets 404" {
  with_server(() => {
    film = Film()
    for ending in ["flac", "WAV", "", "raw.wav", "wav/"] {
      expect film.tom.get(film.address(ending)).status() == 404
    }
  })
}

test "a bare range gets the whole file, since an edit could come before the next one" {
  with_server(() => {
    film = Film()
    for range in ["0-1", "2-", "-4", "12-"] {
      expect plays(get_range(film.tom, film.address(), range), "L1R1C1B1....")
    }
  })
}
