import server/scenarios { anonymous }
import ./helpers { sign_up, venue_json, with_server }

with scenarios

test "a venue keeps its output order, with gaps" {
  with_server(() => {
    created = sign_up("tom").post("/venues", venue_json("Hall", [30, none, -30]))
    expect created.status() == 201
    expect created.json_at("outputs.0") == `{"name":"at 30","azimuth":30,"elevation":0}`
    expect created.json_at("outputs.1") == "null"
    expect created.int_at("outputs.2.azimuth") == -30
  })
}

test "a venue needs a member, 1 to 1,024 outputs and real directions" {
  with_server(() => {
    tom = sign_up("tom")
    expect anonymous().post("/venues", venue_json("Hall", [0])).status() == 401
    for (count, status) in [(0, 400), (1_024, 201), (1_025, 400)] {
      expect tom.post("/venues", venue_json("Hall", List<Int?>.filled(count, 0))).status() == status
    }

    for direction in [`"azimuth":361`, `"azimuth":0,"elevation":-90.5`, `"azimuth":1e999`] {
      body = `{"name":"Hall","outputs":[{"name":"A",` + direction + "}]}"
      expect tom.post("/venues", body).status() == 400
    }
  })
}
