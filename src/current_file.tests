// The addresses file.raw and file.wav, which give a piece's file as it's arranged at the time.
import codec
import sha256
import server/scenarios { Reply, anonymous, kill, start }
import ./helpers {
  Film, add_piece, get_range, hall, has_body, is_refused, plays, venue_json, with_server,
  without_kinds,
}

with scenarios

// The name as a browser reads it. The header's plain `filename` has only ASCII.
fn name_of(reply: Reply) -> Text {
  encoded = reply.header("content-disposition").cut_text("filename*=UTF-8''").1
  encoded?.percent_decode() else panic("the download has no name")
}

// The name that curl saves.
fn plain_name_of(reply: Reply) -> Text {
  reply.header("content-disposition").split('"').get(1) else panic("the download has no name")
}

// A piece like this one, with another title.
fn Film.titled(self, title: Str) -> Film {
  Film { ..self, piece: add_piece(@ann, title: title) }.recorded()
}

test "the address gives the arrangement's file without asking for that first, and after a restart" {
  with_server(() => {
    film = Film()
    for _ in 0..2 {
      (raw, wav) = (film.tom.get(film.address("raw")), film.tom.get(film.address("wav")))
      expect plays(raw, "L1R1C1B1....")
      expect raw.header("content-type") == "application/octet-stream"
      expect has_body(wav, 200, film.tom.get(film.plan().text_at("wav.path")).bytes())
      expect wav.header("content-type") == "audio/wav"
      expect name_of(raw) == "Film - Hall.raw" and name_of(wav) == "Film - Hall.wav"

      // A cached copy would outlast an edit.
      expect raw.header("cache-control") == "private, no-store"
      kill()
      start([])
    }
  })
}

test "the address follows an edit, where the arrangement's path is gone" {
  with_server(() => {
    film = Film()
    noted = film.plan().text_at("raw.path")
    film.pin([("centre", "L")])
    expect plays(film.tom.get(film.address()), "C1R1L1B1....")
    expect film.tom.get(noted).status() == 410

    film.rewire(hall(), "Großer Saal")
    renamed = film.tom.get(film.address())
    expect plays(renamed, "C1R1L1B1....") and name_of(renamed) == "Film - Großer Saal.raw"
  })
}

test "the title and the venue's name are each cut to 120 bytes, before anything is replaced" {
  cases: List<(Text, Text, Text)> = [
    ("Ebbe/Flut\nII", "Hall", "Ebbe_Flut_II - Hall.wav"),
    ("ü".repeat(200), "a" + "€".repeat(99), "ü".repeat(60) + " - a" + "€".repeat(39) + ".wav"),
    ("a".repeat(121), "🎻".repeat(30), "a".repeat(120) + " - " + "🎻".repeat(30) + ".wav"),
    ("\u{202e}".repeat(41), "\u{85}".repeat(61), "_".repeat(40) + " - " + "_".repeat(60) + ".wav"),
  ]
  with_server(() => {
    film = Film()
    for (title, venue, name) in cases {
      film.rewire(hall(), venue)
      expect name_of(film.tom.get(film.titled(title).address("wav"))) == name
    }
  })
}

test "the name has the same characters replaced as a single channel's" {
  odd = "a\u{202e}\u{200b}\u{200d}\u{2028}\"; %41:ß"
  with_server(() => {
    film = Film().titled(odd)
    film.rewire(hall(), "\\\r\0\t\u{7f}/")  // A channel's name can't have these.
    film.withdraw()
    film.record(odd, 0, "B1", kind: "sub")
    film.remove("lfe")
    channel = name_of(film.ann.get(film.channel(odd)))
    expect channel == "a__\u{200d}_\"; %41:ß.raw"
    expect name_of(film.ann.get(film.address())) == channel.replace(".raw", " - ______.raw")
  })
}

test "curl's name has six digits of the full name's hash, if the two differ" {
  cases = [
    ("Дождь", "wav", "_____ - Hall-3719db.wav"),
    ("Ветер", "wav", "_____ - Hall-368480.wav"),
    ("Ann's Study #1", "raw", "Ann_s Study _1 - Hall-3e6950.raw"),
    ("Film", "wav", "Film - Hall.wav"),
    ("Ebbe/Flut", "wav", "Ebbe_Flut - Hall.wav"),
  ]
  with_server(() => {
    film = Film()
    for (title, ending, plain_name) in cases {
      reply = film.tom.get(film.titled(title).address(ending))
      expect plain_name_of(reply) == plain_name
      expect name_of(reply) == "{title.replace("/", "_")} - Hall.{ending}"
    }

    film.withdraw()
    film.record("ß", 0, "S1")
    expect plain_name_of(film.ann.get(film.channel("ß"))) == "_.raw"
  })
}

// Letters that curl's name keeps, that only the full name keeps, and that neither does.
const letters = ["a", "_", ".", " ", "ß", "Д", "🎻", "'", "\"", ";", "%", "/", "\n"]

type Letter = Int where 0 <= it < letters.size

test "files that browsers save under different names get different ones from curl too" (
  shared_start: Text,
  ends: [Letter; 4],
  is_wav: Bool,
) {
  set_time_limit(120s)
  ending = if is_wav { "wav" } else { "raw" }
  with_server(() => {
    film = Film()
    film.rewire(hall(), "Hall {letters[ends[0]]}")
    replies = ends.map(end => {
      film.tom.get(film.titled(shared_start.first_bytes(118) + letters[end]).address(ending))
    })

    for first in replies {
      for second in replies {
        expect (plain_name_of(first) == plain_name_of(second))
          == (name_of(first) == name_of(second))
      }
    }

    usual = film.tom.get(film.plan().text_at("{ending}.path"))
    for reply in replies {
      (plain, full) = (plain_name_of(reply), name_of(reply))
      digits = codec.hex(sha256.sha256(full)).first_bytes(6)
      expect plain == full
        or (plain.ends_with("-{digits}.{ending}") and plain.size == full.char_count() + 7)
      expect other_headers(reply) == other_headers(usual)
    }
  })
}

fn other_headers(reply: Reply) -> List<Text> {
  varying = ["content-disposition:", "date:", "etag:"]
  lines = reply.header_text.lines().filter(line => not varying.any(name => line.starts_with(name)))
  lines.map(line => copy line).sorted()
}

test "an arrangement's path is still named for its fingerprint" {
  with_server(() => {
    film = Film()
    for path in ["raw.path", "wav.path"].map(field => film.plan().text_at(field)) {
      expect path == "/pieces/{film.piece}/files/{film.venue}-{name_of(film.tom.get(path))}"
    }
  })
}

test "the address needs a token, and only gives a draft to its composer" {
  with_server(() => {
    film = Film()
    film.withdraw()
    hidden = film.tom.get(film.address())
    missing = film.tom.get(Film { ..film, piece: "nothing" }.address())
    expect missing.status() == 404 and has_body(hidden, 404, missing.bytes())

    film.record("left", 30, "L2")
    expect plays(film.ann.get(film.address()), "L2R1C1B1....")
    film.publish()
    expect plays(film.tom.get(film.address()), "L2R1C1B1....")
    for ending in ["raw", "wav"] { expect anonymous().get(film.address(ending)).status() == 401 }
  })
}

// Checks that both files get the arrangement's own refusal, and returns it.
fn Film.refusal(self, status: Int) -> Reply {
  plan = @plan()
  for ending in ["raw", "wav"] {
    expect plan.status() == status and has_body(@ann.get(@address(ending)), status, plan.bytes())
  }

  plan
}

test "the address is refused as the arrangement is" {
  with_server(() => {
    film = Film()
    empty = Film { ..film, piece: add_piece(film.ann) }
    expect empty.refusal(409).text_at("error") == "no_channels"
    expect film.in_venue(without_kinds(hall())).refusal(409).text_at("error") == "unsuitable_venue"

    film.pin([("centre", "Solo")])
    renamed = venue_json("Hall", hall()).replace("Solo", "Voice")
    expect film.tom.put("/venues/{film.venue}", renamed).status() == 200
    broken = film.refusal(409)
    expect broken.text_at("error") == "broken_pin" and broken.text_at("channel") == "centre"

    expect film.tom.delete("/venues/{film.venue}").status() == 204
    _ = film.refusal(404)
  })
}

test "any other ending gets 404" {
  with_server(() => {
    film = Film()
    for ending in ["flac", "WAV", "", "raw.wav", "wav/"] {
      expect film.tom.get(film.address(ending)).status() == 404
    }
  })
}

test "a bare range is refused, since an edit could come before the next one" {
  with_server(() => {
    film = Film()
    for range in ["0-1", "2-", "-4", "12-"] {
      expect is_refused(get_range(film.tom, film.address(), range), 409, "cannot_resume")
    }
  })
}

test "a range that gives the file's tag is sent only while that's the current file" {
  with_server(() => {
    film = Film()
    (tom, address) = (film.tom, film.address())
    tag = tom.call("HEAD", address, "").header("etag")
    expect tag == tom.get(film.plan().text_at("raw.path")).header("etag")
    (resuming, insisting) = (tom.with_header("if-range", tag), tom.with_header("if-match", tag))
    for member in [resuming, insisting] {
      part = get_range(member, address, "2-5")
      expect has_body(part, 206, "R1C1") and part.header("content-range") == "bytes 2-5/12"
      expect get_range(member, address, "12-").status() == 416
    }

    expect tom.with_header("if-none-match", tag).get(address).status() == 304

    film.pin([("centre", "L")])
    expect plays(get_range(resuming, address, "2-5"), "C1R1L1B1....")
    expect get_range(insisting, address, "2-5").status() == 412
    expect plays(tom.with_header("if-none-match", tag).get(address), "C1R1L1B1....")
  })
}

test "a condition that two different files could meet doesn't earn a range" {
  with_server(() => {
    film = Film()
    tag = film.tom.get(film.address()).header("etag")
    conditions: List<(Text, Text)> = [
      ("if-match", "*"),
      ("if-match", "{tag}, \"other\""),
      ("if-none-match", `"other"`),
      ("if-range", "W/{tag}"),
      ("if-range", "Fri, 01 Jan 2100 00:00:00 GMT"),
      ("if-unmodified-since", "Fri, 01 Jan 2100 00:00:00 GMT"),
    ]
    for (name, value) in conditions {
      reply = get_range(film.tom.with_header(name, value), film.address(), "2-5")
      expect if name is "if-match" | "if-range" {
        plays(reply, "L1R1C1B1....")
      } else {
        is_refused(reply, 409, "cannot_resume")
      }
    }
  })
}
