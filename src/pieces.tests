import server/scenarios
import ./helpers { add_piece, sign_up, with_server }

with scenarios

test "only its composer sees or deletes a draft" {
  with_server(() => {
    (ann, bo) = (sign_up("ann"), sign_up("bo"))
    id = add_piece(ann, "s24le")
    expect bo.get("/pieces/{id}").status() == 404 and bo.delete("/pieces/{id}").status() == 404
    expect bo.get("/me/pieces").int_at("items.size") == 0

    expect ann.get("/pieces/{id}").text_at("sample_format") == "s24le"
    expect ann.get("/me/pieces").text_at("items.0.id") == id
    expect ann.delete("/pieces/{id}").status() == 204
    expect ann.get("/pieces/{id}").status() == 404
  })
}

test "a piece needs a known format and a real sample rate" {
  with_server(() => {
    ann = sign_up("ann")
    for rest in [`0,"sample_format":"s16le"}`, `48000,"sample_format":"u8"}`, `48000}`] {
      expect ann.post("/pieces", `{"title":"Rain","sample_rate":` + rest).status() == 400
    }
  })
}
