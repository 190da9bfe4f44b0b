// What browsers, wget and curl call a file that they save.
import codec
import sha256
import server/scenarios { Reply }
import ./helpers { Film, add_piece, hall, name_of, with_server }

with scenarios

// The name that curl saves.
fn plain_name_of(reply: Reply) -> Text {
  reply.header("content-disposition").split('"').get(1) else panic("the download has no name")
}

// A piece like this one, with another title.
fn Film.titled(self, title: Str) -> Film {
  Film { ..self, piece: add_piece(@ann, title: title) }.recorded()
}

test "the title and the venue's name are each cut to 120 bytes, before anything is replaced" {
  cases: List<(Text, Text, Text)> = [
    ("Ebbe/Flut\nII", "Hall", "Ebbe_Flut_II - Hall.wav"),
    ("ü".repeat(200), "a" + "€".repeat(99), "ü".repeat(60) + " - a" + "€".repeat(39) + ".wav"),
    ("a".repeat(121), "🎻".repeat(30), "a".repeat(120) + " - " + "🎻".repeat(30) + ".wav"),
    ("\u{202e}".repeat(41), "\u{85}".repeat(61), "_".repeat(40) + " - " + "_".repeat(60) + ".wav"),
  ]
  with_server(() => {
    film = Film()
    for (title, venue, name) in cases {
      film.rewire(hall(), venue)
      expect name_of(film.tom.get(film.titled(title).address("wav"))) == name
    }
  })
}

test "the name has the same characters replaced as a single channel's" {
  odd = "a\u{202e}\u{200b}\u{200d}\u{2028}\"; %41:ß\\"
  with_server(() => {
    film = Film().titled(odd)
    film.rewire(hall(), "\r\0\t\u{7f}/")  // A channel's name can't have these.
    film.withdraw()
    film.record(odd, 0, "B1", kind: "sub")
    film.remove("lfe")
    channel = name_of(film.ann.get(film.channel(odd)))
    expect channel == "a__\u{200d}_\"; %41:ß_.raw"
    expect name_of(film.ann.get(film.address())) == channel.replace(".raw", " - _____.raw")
  })
}

test "curl's name has six digits of the full name's hash, if the two differ" {
  cases = [
    ("Дождь", "wav", "_____ - Hall-3719db.wav"),
    ("Ветер", "wav", "_____ - Hall-368480.wav"),
    ("Ann's Study #1", "raw", "Ann_s Study _1 - Hall-3e6950.raw"),
    ("Film", "wav", "Film - Hall.wav"),
    ("Ebbe/Flut", "wav", "Ebbe_Flut - Hall.wav"),
  ]
  with_server(() => {
    film = Film()
    for (title, ending, plain_name) in cases {
      reply = film.tom.get(film.titled(title).address(ending))
      expect plain_name_of(reply) == plain_name
      expect name_of(reply) == "{title.replace("/", "_")} - Hall.{ending}"
    }

    film.withdraw()
    film.record("ß", 0, "S1")
    expect plain_name_of(film.ann.get(film.channel("ß"))) == "_.raw"
  })
}

// Letters that curl's name keeps, that only the full name keeps, and that neither does.
const letters = ["a", "_", ".", " ", "ß", "Д", "🎻", "'", "\"", ";", "%", "/", "\n"]

type Letter = Int where 0 <= it < letters.size

test "files that browsers save under different names get different ones from curl too" (
  shared_start: Text,
  ends: [Letter; 4],
  is_wav: Bool,
) {
  set_time_limit(120s)
  ending = if is_wav { "wav" } else { "raw" }
  with_server(() => {
    film = Film()
    film.rewire(hall(), "Hall {letters[ends[0]]}")
    replies = ends.map(end => {
      film.tom.get(film.titled(shared_start.first_bytes(118) + letters[end]).address(ending))
    })

    for first in replies {
      for second in replies {
        expect (plain_name_of(first) == plain_name_of(second))
          == (name_of(first) == name_of(second))
      }
    }

    usual = film.tom.get(film.plan().text_at("{ending}.path"))
    for reply in replies {
      (plain, full) = (plain_name_of(reply), name_of(reply))
      digits = codec.hex(sha256.sha256(full)).first_bytes(6)
      expect plain == full
        or (plain.ends_with("-{digits}.{ending}") and plain.size == full.char_count() + 7)
      expect other_headers(reply) == other_headers(usual)
    }
  })
}

fn other_headers(reply: Reply) -> List<Text> {
  varying = ["content-disposition:", "date:", "etag:"]
  lines = reply.header_text.lines().filter(line => not varying.any(name => line.starts_with(name)))
  lines.map(line => copy line).sorted()
}

test "an arrangement's path is still named for its fingerprint" {
  with_server(() => {
    film = Film()
    for path in ["raw.path", "wav.path"].map(field => film.plan().text_at(field)) {
      expect path == "/pieces/{film.piece}/files/{film.venue}-{name_of(film.tom.get(path))}"
    }
  })
}
