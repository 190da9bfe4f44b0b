import server/scenarios { anonymous }
import ./helpers { add_venue, seats_at, sign_up, venue_json, with_server }

with scenarios

test "a venue keeps its output order, with gaps" {
  with_server(() => {
    created = sign_up("tom").post("/venues", venue_json("Hall", seats_at([30, none, -30])))
    expect created.status() == 201
    expect created.json_at("outputs.0")
      == `{"name":"at 30","azimuth":30,"elevation":0,"kind":"main"}`
    expect created.json_at("outputs.1") == "null"
    expect created.int_at("outputs.2.azimuth") == -30
  })
}

test "a venue needs a member, 1 to 1,024 outputs and real directions" {
  with_server(() => {
    tom = sign_up("tom")
    expect anonymous().post("/venues", venue_json("Hall", seats_at([0]))).status() == 401
    for (count, status) in [(0, 400), (1_024, 201), (1_025, 400)] {
      expect tom.post("/venues", venue_json("Hall", seats_at(List<Int?>.filled(count, 0)))).status()
        == status
    }

    for direction in [`"azimuth":361`, `"azimuth":0,"elevation":-90.5`, `"azimuth":1e999`] {
      body = `{"name":"Hall","outputs":[{"name":"A",` + direction + "}]}"
      expect tom.post("/venues", body).status() == 400
    }
  })
}

test "a speaker's kind is exactly main or sub" {
  with_server(() => {
    tom = sign_up("tom")
    hall = `{"name":"Hall","outputs":[{"name":"A","azimuth":0,"kind":KIND}]}`
    for kind in [`"main"`, `"sub"`] {
      created = tom.post("/venues", hall.replace("KIND", kind))
      expect created.json_at("outputs.0.kind") == kind
      expect tom.get("/venues/{created.text_at("id")}").json_at("outputs.0.kind") == kind
    }

    for kind in [`"Sub"`, `"lfe"`, `""`, "null", "1", `["sub"]`, `{"sub":[]}`, `{"sub":null}`] {
      expect tom.post("/venues", hall.replace("KIND", kind)).status() == 400
    }
  })
}

test "any member sees a venue, and only its technician changes it" {
  with_server(() => {
    (tom, ann) = (sign_up("tom"), sign_up("ann"))
    path = "/venues/{add_venue(tom, seats_at([0]))}"
    expect ann.put(path, venue_json("Mine", seats_at([0]))).status() == 403
    expect ann.delete(path).status() == 403
    expect ann.get(path).text_at("name") == "Hall of tom"

    expect tom.put(path, venue_json("Hall", seats_at([0, 180]))).status() == 200
    expect ann.get(path).int_at("outputs.size") == 2
    expect tom.delete(path).status() == 204
    expect ann.get(path).status() == 404
  })
}

test "venues are listed a page at a time" {
  with_server(() => {
    tom = sign_up("tom")
    ids = List.filled_by(3, _ => add_venue(tom, seats_at([0])))
    first = tom.get("/venues?limit=2")
    second = tom.get("/venues?limit=2&from={first.text_at("next")}")
    expect [first.text_at("items.0.id"), first.text_at("items.1.id"), second.text_at("items.0.id")]
      == ids
    expect second.json_at("next") == "null"
  })
}

test "a venue and a speaker have names of 1 to 100 characters" {
  with_server(() => {
    tom = sign_up("tom")
    for (count, status) in [(0, 400), (100, 201), (101, 400)] {
      name = "ö".repeat(count)
      expect tom.post("/venues", venue_json(name, seats_at([0]))).status() == status
      expect tom.post("/venues", venue_json("Hall", seats_at([0])).replace("at 0", name)).status()
        == status
    }
  })
}

test "a member who is at a quota gets 409, until they make room" {
  with_server(() => {
    tom = sign_up("tom")
    ids = List.filled_by(200, _ => add_venue(tom, seats_at([0])))
    expect tom.post("/venues", venue_json("Hall", seats_at([0]))).status() == 409
    expect sign_up("ann").post("/venues", venue_json("Hall", seats_at([0]))).status() == 201
    _ = tom.delete("/venues/{ids[0]}")
    expect tom.post("/venues", venue_json("Hall", seats_at([0]))).status() == 201
  })
}
