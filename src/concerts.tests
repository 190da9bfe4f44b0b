import server/scenarios { TestClient }
import ./helpers { add_piece, add_venue, sign_up, upload, with_server }

with scenarios

// Publishes two channels of two samples, of which the right one starts a sample late.
fn publish_duet(composer: TestClient) -> Text {
  piece = add_piece(composer)
  _ = upload(composer, piece, "left", 30, 0, "L1L2")
  _ = upload(composer, piece, "right", -30, 1, "R1R2")
  expect composer.post("/pieces/{piece}/publish", "").status() == 204
  piece
}

test "an arrangement says what each output plays, and how far that has moved" {
  with_server(() => {
    (piece, tom) = (publish_duet(sign_up("ann")), sign_up("tom"))
    plan = tom.get("/pieces/{piece}/venues/{add_venue(tom, [-45, none, 180, 20])}")
    expect plan.json_at("outputs.0")
      == `{"output":1,"speaker":"at -45","channel":"right","change":15}`
    expect plan.json_at("outputs.1") == `{"output":2,"speaker":null,"channel":null,"change":null}`
    expect plan.json_at("outputs.2")
      == `{"output":3,"speaker":"at 180","channel":null,"change":null}`
    expect plan.json_at("outputs.3")
      == `{"output":4,"speaker":"at 20","channel":"left","change":10}`
    expect plan.int_at("total_change") == 25
  })
}

test "height counts in a change of direction" {
  with_server(() => {
    ann = sign_up("ann")
    piece = add_piece(ann)
    _ = ann.call_with_bytes(
      "PUT",
      "/pieces/{piece}/channels/sky?azimuth=0&elevation=70&offset=0",
      "ab",
    )
    dome = `{"name":"Dome","outputs":[{"name":"front","azimuth":0},`
      + `{"name":"top","azimuth":180,"elevation":80}]}`
    plan = ann.get("/pieces/{piece}/venues/{ann.post("/venues", dome).text_at("id")}")
    expect plan.text_at("outputs.1.channel") == "sky" and plan.int_at("total_change") == 30
  })
}

test "a venue with too few speakers is unsuitable" {
  with_server(() => {
    (piece, tom) = (publish_duet(sign_up("ann")), sign_up("tom"))
    refusal = tom.get("/pieces/{piece}/venues/{add_venue(tom, [0, none])}")
    expect refusal.status() == 409 and refusal.contains("unsuitable_venue")
    expect refusal.contains("the piece needs 2 speakers, and the venue has 1")
  })
}

test "only its composer can arrange a draft, once it has a channel" {
  with_server(() => {
    (ann, tom) = (sign_up("ann"), sign_up("tom"))
    piece = add_piece(ann)
    path = "/pieces/{piece}/venues/{add_venue(tom, [0])}"
    expect ann.get(path).status() == 409
    _ = upload(ann, piece, "solo", 0, 0, "ab")
    expect ann.get(path).status() == 200 and tom.get(path).status() == 404
    expect ann.get("/pieces/{piece}/venues/nowhere").status() == 404
  })
}
