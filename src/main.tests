// Tests that cover every route, and find new ones by themselves.
import fake_net { Network }
import server/access_test { Customer }
import server/request_search
import server/scenarios { anonymous, write }
import server/two_worlds
import ./helpers {
  add_piece, add_venue, log_in, pins_json, request_head, seats_at, sign_up, upload, with_server,
}

with scenarios

fn set_up_customer(name: Str) -> Customer {
  (owner, spare) = (sign_up(name), log_in(name))
  draft = add_piece(owner)
  _ = upload(owner, draft, "{name}-left", 30, 0, name.repeat(2))
  path = "/pieces/{draft}/venues/{add_venue(owner, seats_at([30, none, -30]))}"
  _ = owner.put("{path}/pins", pins_json([("{name}-left", "at -30")]))
  plan = owner.get(path)
  for file in [plan.text_at("raw.path"), "{path}/file.raw", "{path}/file.wav"] {
    _ = owner.get(file)
  }

  Customer { people: [owner], leavers: [(spare, spare.new_request("POST", "/logout", ""))] }
}

test "each route keeps members apart" {
  set_time_limit(5m)
  access_test.run(with_server, set_up_customer, [
    // Every member may see every venue.
    :shared_reply("GET /venues"),
    :shared_input("GET /venues/:id", "id"),
    :shared_input("GET /pieces/:id/venues/:venue", "venue"),
    :shared_input("GET /pieces/:id/venues/:venue/pins", "venue"),
    :shared_input("GET /pieces/:id/venues/:venue/file.raw", "venue"),
    :shared_input("GET /pieces/:id/venues/:venue/file.wav", "venue"),
    // Publishing is how a composer shows a piece to them all.
    :grants_access("POST /pieces/:id/publish"),
    :shared_reply("GET /pieces"),
  ])
}

// A generated offset can make a valid file of many gigabytes, and the search keeps all that it
// reads. It gives up on a reply after a second, but that only comes if sending takes some time.
fn with_network_delay(scene: fn()) {
  with_server(() => {
    Network.set_faults(fake_net.Faults { ..fake_net.no_faults, max_delay_ms: 1 })
    scene()
  })
}

// This sends thousands of generated requests, and fails if one breaks a rule in state.stet, causes
// a panic or gets a 500.
test "no sequence of requests breaks a rule" (seed: request_search.Seed) {
  request_search.run(with_network_delay, seed, set_up_customer)
}

// This runs in two worlds, and Ann starts her piece in only one. Then Bo and a guest try every
// route, and the test fails if they're sent anything different.
test "nobody else can tell that Ann has a draft" {
  set_time_limit(5m)
  two_worlds.run(with_server, worlds => {
    (ann, bo) = (set_up_customer("ann").people[0], set_up_customer("bo").people[0])
    _ = worlds.secretly(
      owner: ann,
      outsiders: [bo, anonymous()],
      () => upload(ann, add_piece(ann), "solo", 0, 0, "ab"),
    )
  })
}

// Bo has the addresses of this piece and its file, from when it was published, and has pinned it.
test "nobody else can tell whether Ann has withdrawn a piece and reworked it, or deleted it" {
  set_time_limit(5m)
  two_worlds.run(with_server, worlds => {
    (ann, bo) = (sign_up("ann"), sign_up("bo"))
    (piece, venue) = (add_piece(ann), add_venue(bo, seats_at([0])))
    _ = upload(ann, piece, "solo", 0, 0, "ab")
    _ = ann.post("/pieces/{piece}/publish", "")
    plan = "/pieces/{piece}/venues/{venue}"
    expect bo.put("{plan}/pins", pins_json([("solo", "at 0")])).status() == 200
    file = bo.get(plan).text_at("raw.path")
    _ = worlds.secretly_either(
      owner: ann,
      outsiders: [bo, anonymous()],
      () => {
        _ = ann.post("/pieces/{piece}/withdraw", "")
        upload(ann, piece, "echo", 0, 0, "cd")
      },
      () => ann.delete("/pieces/{piece}"),
    )
    worlds.also_get([
      plan,
      "{plan}/pins",
      "{plan}/file.raw",
      "{plan}/file.wav",
      file,
      "/pieces/{piece}/channels/solo",
      "/pieces?limit=1",
    ])
  })
}

test "a member may have 300 requests open, and their next one holds up nobody else" {
  with_server(() => {
    (ann, bo) = (sign_up("ann"), sign_up("bo"))
    head = request_head(ann, "PUT", "/pieces/{add_piece(ann)}/channels/a?azimuth=0&offset=0", 2)
    for i in 1..=300 {
      if i == 300 { expect ann.get("/venues").status() == 200 }
      _ = write("upload {i}", head, 20ms)
    }

    expect ann.get("/venues").status() == 429 and bo.get("/venues").status() == 200
  })
}
