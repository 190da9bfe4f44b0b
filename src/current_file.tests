// The addresses file.raw and file.wav, which give a piece's file as it's arranged at the time.
import tasks
import server/scenarios { Reply, anonymous, kill, remove_file, set_disk_fault, start, wait }
import ./helpers {
  Film, add_piece, checksums_path, hall, has_body, name_of, plays, samples_path, venue_json,
  with_server, without_kinds,
}

with scenarios

test "the address gives the arrangement's file without asking for that first, and after a restart" {
  with_server(() => {
    film = Film()
    for _ in 0..2 {
      (raw, wav) = (film.tom.get(film.address("raw")), film.tom.get(film.address("wav")))
      expect plays(raw, "L1R1C1B1....")
      expect raw.header("content-type") == "application/octet-stream"
      expect has_body(wav, 200, film.tom.get(film.plan().text_at("wav.path")).bytes())
      expect wav.header("content-type") == "audio/wav"
      expect name_of(raw) == "Film - Hall.raw" and name_of(wav) == "Film - Hall.wav"

      // A cached copy would outlast an edit.
      expect raw.header("cache-control") == "private, no-store"
      kill()
      start([])
    }
  })
}

test "the address follows an edit, where the arrangement's path is gone" {
  with_server(() => {
    film = Film()
    noted = film.plan().text_at("raw.path")
    film.pin([("centre", "L")])
    expect plays(film.tom.get(film.address()), "C1R1L1B1....")
    expect film.tom.get(noted).status() == 410

    film.rewire(hall(), "Großer Saal")
    renamed = film.tom.get(film.address())
    expect plays(renamed, "C1R1L1B1....") and name_of(renamed) == "Film - Großer Saal.raw"
  })
}

test "the address needs a token, and only gives a draft to its composer" {
  with_server(() => {
    film = Film()
    film.withdraw()
    hidden = film.tom.get(film.address())
    missing = film.tom.get(Film { ..film, piece: "nothing" }.address())
    expect missing.status() == 404 and has_body(hidden, 404, missing.bytes())

    film.record("left", 30, "L2")
    expect plays(film.ann.get(film.address()), "L2R1C1B1....")
    film.publish()
    expect plays(film.tom.get(film.address()), "L2R1C1B1....")
    for ending in ["raw", "wav"] { expect anonymous().get(film.address(ending)).status() == 401 }
  })
}

// Checks that both files get the arrangement's own refusal, and returns it.
fn Film.refusal(self, status: Int) -> Reply {
  plan = @plan()
  for ending in ["raw", "wav"] {
    expect plan.status() == status and has_body(@ann.get(@address(ending)), status, plan.bytes())
  }

  plan
}

test "the address is refused as the arrangement is" {
  with_server(() => {
    film = Film()
    empty = Film { ..film, piece: add_piece(film.ann) }
    expect empty.refusal(409).text_at("error") == "no_channels"
    expect film.in_venue(without_kinds(hall())).refusal(409).text_at("error") == "unsuitable_venue"

    film.pin([("centre", "Solo")])
    renamed = venue_json("Hall", hall()).replace("Solo", "Voice")
    expect film.tom.put("/venues/{film.venue}", renamed).status() == 200
    broken = film.refusal(409)
    expect broken.text_at("error") == "broken_pin" and broken.text_at("channel") == "centre"

    expect film.tom.delete("/venues/{film.venue}").status() == 204
    _ = film.refusal(404)
  })
}

test "any other ending gets 404" {
  with_server(() => {
    film = Film()
    for ending in ["flac", "WAV", "", "raw.wav", "wav/"] {
      expect film.tom.get(film.address(ending)).status() == 404
    }
  })
}

type Overtaking = new_samples | same_samples | delete_piece

// Reading an older channel through holds a download up, between finding its file and sending it.
test "the current file is found again if its channel goes before the download has begun" {
  (change, ending) = (each(Overtaking.all), each("raw", "wav"))
  with_server(() => {
    film = Film()
    film.withdraw()
    remove_file(checksums_path(film.piece, "left"))
    set_disk_fault(:stalled(samples_path(film.piece, "left")))
    (reply, _) = tasks.all(
      () => film.ann.get(film.address(ending)),
      () => {
        wait(1s)
        match change {
          :new_samples => film.record("centre", 0, "C2")
          :same_samples => film.record("centre", 0, "C1")
          :delete_piece => expect film.ann.delete("/pieces/{film.piece}").status() == 204
        }

        wait(1s)
        set_disk_fault(:ok)
      },
    )

    afresh = film.ann.get(film.address(ending))
    expect has_body(reply, if change is :delete_piece { 404 } else { 200 }, afresh.bytes())
  })
}
