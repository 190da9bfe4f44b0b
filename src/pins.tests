import tasks
import server/scenarios {
  Reply, anonymous, becomes_true, kill, main_host, power_loss, set_disk_fault, start, stored_rows,
  wait,
}
import ./helpers {
  Film, Seat, hall, is_refused, pins_json, sign_up, venue_json, with_server, without_kinds,
}

with scenarios

test "pins are kept in the order given, for one piece in one venue, until they're replaced" {
  with_server(() => {
    (film, bo) = (Film(), sign_up("bo"))
    expect bo.get(film.pins_path()).body == `{"pins":[]}`
    both = `{"pins":[{"channel":"right","speaker":"Sub"},{"channel":"centre","speaker":"L"}]}`
    reply = film.tom.put(film.pins_path(), both)
    expect reply.status() == 200 and reply.body == both

    power_loss()
    start([])
    expect bo.get(film.pins_path()).body == both
    expect film.in_venue(hall()).has_pins([])

    film.pin([("left", "Solo")])
    expect film.has_pins([("left", "Solo")])
    film.pin([])
    expect film.has_pins([])
    film.pin([("left", "Solo")])
    expect film.tom.delete(film.pins_path()).status() == 204 and film.has_pins([])
  })
}

test "a list with a bad pin changes nothing, and is told the first one's channel" {
  odd = "\"\\\n\0🎻".repeat(2_000)
  with_server(() => {
    film = Film()
    film.pin([("centre", "Solo")])
    cases: List<(List<(Text, Text)>, Text)> = [
      ([("Centre", "C")], "Centre"),
      ([("left", "solo")], "left"),
      ([("left", "L"), ("left", "R")], "left"),
      ([("left", "L"), ("right", "L")], "right"),
      ([("left", "L"), ("lfe", ""), ("right", "L"), ("nobody", "R")], "lfe"),
      ([("", "L")], ""),
      ([(odd, "L")], odd),
    ]
    for (pins, named) in cases {
      refusal = film.tom.put(film.pins_path(), pins_json(pins))
      expect is_refused(refusal, 400, "bad_pin") and refusal.text_at("channel") == named
    }

    for body in [`{}`, `{"pins":null}`, `{"pins":[{"channel":"left"}]}`, "["] {
      expect film.tom.put(film.pins_path(), body).status() == 400
    }

    expect film.has_pins([("centre", "Solo")])
    twins = film.in_venue(hall() + hall().first_items(1))
    expect is_refused(film.tom.put(twins.pins_path(), pins_json([("left", "L")])), 400, "bad_pin")
    twins.pin([("left", "R")])
  })
}

test "only its technician changes a venue's pins, whatever anyone else sends" {
  with_server(() => {
    film = Film()
    film.pin([("centre", "Solo")])
    path = film.pins_path()
    for member in [film.ann, sign_up("bo")] {
      for body in [pins_json([("left", "L")]), pins_json([("nobody", "L")]), "["] {
        expect is_refused(member.put(path, body), 403, "not_yours")
      }

      expect is_refused(member.delete(path), 403, "not_yours")
      expect is_refused(member.delete(path.replace(film.piece, "nothing")), 403, "not_yours")
    }

    for method in ["GET", "PUT", "DELETE"] {
      body = if method == "PUT" { pins_json([]) } else { "" }
      expect anonymous().call(method, path, body).status() == 401
      expect film.tom.call(method, path.replace(film.venue, "nowhere"), body).status() == 404
    }

    expect film.has_pins([("centre", "Solo")])
  })
}

test "the pins of a withdrawn piece are hidden from the technician, who can still delete them" {
  with_server(() => {
    film = Film()
    (path, tom) = (film.pins_path(), film.tom)
    (missing, pins) = (path.replace(film.piece, "nothing"), pins_json([("centre", "Solo")]))
    retrying = tom.with_header("idempotency-key", "once")
    for _ in 0..2 { expect retrying.put(path, pins).body == pins }

    film.withdraw()
    absent = tom.get(missing)
    expect absent.status() == 404
    for reply in [
      tom.get(path),
      tom.put(missing, pins),
      tom.put(path, pins),
      tom.put(path, "["),
      retrying.put(path, pins),
    ] {
      expect reply.status() == 404 and reply.body == absent.body
    }

    expect film.has_pins([("centre", "Solo")])
    expect is_refused(film.ann.put(path, pins), 403, "not_yours")
    expect tom.delete(path).status() == 204 and tom.delete(missing).status() == 204
    expect film.has_pins([])
  })
}

fn time_to_delete_pins(film: Film) -> Duration {
  started = Clock.monotonic()
  expect film.tom.delete(film.pins_path()).status() == 204
  Clock.monotonic() - started
}

// A withdrawn piece keeps its pins and a deleted one doesn't, so this would tell them apart.
test "deleting pins waits for the disk whether or not there were any" {
  with_server(() => {
    film = Film()
    film.pin([("centre", "Solo")])
    set_disk_fault(:slow(1s))
    for piece in [film.piece, film.piece, "x".repeat(4_000)] {
      expect time_to_delete_pins(Film { ..film, piece }).seconds() == 1
    }

    expect stored_rows("pins").is_empty()
  })
}

type Ending = piece | venue | composer | technician

fn end(film: Film, ending: Ending) -> Reply {
  match ending {
    :piece => film.ann.delete("/pieces/{film.piece}")
    :venue => film.tom.delete("/venues/{film.venue}")
    :composer => film.ann.delete("/me")
    :technician => film.tom.delete("/me")
  }
}

test "pins are deleted with their piece or venue, even if more are being sent, and no others are" {
  set_time_limit(120s)
  ending = each(Ending.all)
  with_server(() => {
    (film, bo) = (Film(), sign_up("bo"))
    film.pin([("centre", "Solo")])
    other = Film.empty(bo, bo, hall())
    other.record("solo", 0, "ab")
    other.pin([("solo", "Solo")])

    (ended, late) = simulate(only: [], () => {
      tasks.all(
        () => end(film, ending),
        () => film.tom.put(film.pins_path(), pins_json([("left", "L")])),
      )
    })

    expect ended.status() == 204
    expect late.status() is 200 | 404 or (ending is :technician and late.status() == 401)
    wait(10s)
    expect stored_rows("pins").size == 1 and other.has_pins([("solo", "Solo")])
  })
}

// The outputs that are pinned, counting from 1.
fn pinned_outputs(film: Film) -> List<Int> {
  plan = film.plan()
  List
    .filled_by(plan.int_at("outputs.size"), output => output + 1)
    .filter(output => plan.json_at("outputs.{output - 1}.pinned") != "false")
}

fn is_broken_at(reply: Reply, channel: Str) -> Bool {
  is_refused(reply, 409, "broken_pin") and reply.text_at("channel") == channel
}

fn renamed(outputs: [Seat?], from: Str, to: Str) -> List<Seat?> {
  outputs.map(output => output.map(seat => if seat.name == from {
    Seat { ..seat, name: to }
  } else {
    seat
  }))
}

test "a pinned channel displaces another in one venue, and an address lasts while its bytes do" {
  with_server(() => {
    film = Film()
    address = film.plan().text_at("raw.path")
    expect pinned_outputs(film).is_empty()

    film.pin([("centre", "L")])
    for _ in 0..2 {
      expect film.plays(60, "C1R1L1B1....") and pinned_outputs(film) == [1]
      expect film.tom.get(address).status() == 410
      kill()
      start([])
    }

    expect film.in_venue(hall()).plays(20, "L1R1C1B1....")
    _ = film.tom.delete(film.pins_path())
    expect film.tom.get(address).status() == 200
    film.pin([("left", "L")])
    expect pinned_outputs(film) == [1] and film.tom.get(address).status() == 200
  })
}

test "a pin overrides kinds, and is accepted even if it leaves too few speakers free" {
  with_server(() => {
    film = Film()
    film.pin([("lfe", "Solo")])
    expect film.plays(90, "L1R1C1....B1")
    address = film.plan().text_at("raw.path")

    film.pin([("centre", "Sub")])
    expect film.is_unsuitable("the piece needs 1 sub, and 0 are free")
    expect film.tom.get(address).body == film.plan().body
    film.pin([("centre", "Sub"), ("lfe", "C")])
    expect film.plays(0, "L1R1B1C1....") and pinned_outputs(film) == [3, 4]

    plain = film.in_venue(without_kinds(hall()))
    plain.pin([("lfe", "Sub")])
    expect plain.plays(20, "L1R1C1B1....")

    small = film.in_venue(copy hall()[..3])
    small.pin([("lfe", "C"), ("left", "L")])
    expect small.is_unsuitable("the piece needs 2 mains, and 1 is free")
  })
}

test "a pin follows its speaker's name, and is broken while that isn't on exactly one output" {
  with_server(() => {
    film = Film()
    film.pin([("centre", "Solo")])
    expect film.plays(100, "L1R1..B1..C1")
    reversed = hall().reversed()
    film.rewire(reversed)
    expect film.plays(100, "C1..B1..R1L1")

    address = film.plan().text_at("raw.path")
    for (from, to) in [("Solo", "Voice"), ("C", "Solo")] {
      film.rewire(renamed(reversed, from, to))
      expect is_broken_at(film.plan(), "centre") and is_broken_at(film.tom.get(address), "centre")
      expect film.has_pins([("centre", "Solo")])
      film.rewire(reversed)
      expect film.tom.get(address).status() == 200
    }
  })
}

test "a pin outlasts withdrawing and replacing its channel, and is broken while that's gone" {
  with_server(() => {
    film = Film()
    film.pin([("centre", "Solo")])
    film.withdraw()
    expect film.plays(100, "L1R1..B1..C1")
    film.record("centre", 0, "C2", kind: "sub")
    expect film.plays(100, "L1R1..B1..C2")

    address = film.plan().text_at("raw.path")
    film.remove("centre")
    expect is_broken_at(film.plan(), "centre")
    for path in [address, "/pieces/{film.piece}/venues/{film.venue}"] {
      expect film.tom.get(path).body == film.tom.get(path.replace(film.piece, "nothing")).body
    }

    expect film.tom.delete(film.pins_path()).status() == 204
    expect film.plays(10, "L1R1..B1....")
  })
}

test "the first broken pin is named, after no_channels and before unsuitable_venue" {
  with_server(() => {
    film = Film()
    film.pin([("left", "L"), ("lfe", "Sub"), ("right", "R")])
    film.rewire(copy hall()[..1])
    expect is_broken_at(film.plan(), "lfe")

    film.withdraw()
    for name in ["left", "right", "centre", "lfe"] { film.remove(name) }
    expect is_refused(film.plan(), 409, "no_channels")
  })
}

test "a piece that's pinned in over 1,000 venues loses every pin, even on a full disk" {
  set_time_limit(120s)
  with_server(() => {
    film = Film()
    for technician in 0..6 {
      tom = sign_up("tom{technician}")
      for _ in 0..170 {
        Film { ..film, tom }.in_venue(hall()).pin([("centre", "Solo")])
      }
    }

    // The store's own file has some room left, so use that up too.
    main_host().edit_disk(disk => { disk.free_bytes = 0 })
    large = venue_json("Hall", List.filled_by(200, _ => hall()[0]))
    for body in [large, venue_json("Hall", hall())] {
      while film.tom.post("/venues", body).status() == 201 {}
    }

    expect film.tom.post("/venues", large).status() == 507
    expect film.tom.delete(film.pins_path()).status() == 204
    expect end(film, :piece).status() == 204
    expect becomes_true(1m, () => stored_rows("pins").is_empty())
  })
}
