import tasks
import server/scenarios
import ./helpers { Film, add_piece, sign_up, upload, with_server }

with scenarios

test "only its composer sees or deletes a draft" {
  with_server(() => {
    (ann, bo) = (sign_up("ann"), sign_up("bo"))
    id = add_piece(ann, "s24le")
    expect bo.get("/pieces/{id}").status() == 404 and bo.delete("/pieces/{id}").status() == 404
    expect bo.get("/me/pieces").int_at("items.size") == 0

    expect ann.get("/pieces/{id}").text_at("sample_format") == "s24le"
    expect ann.get("/me/pieces").text_at("items.0.id") == id
    expect ann.delete("/pieces/{id}").status() == 204
    expect ann.get("/pieces/{id}").status() == 404
  })
}

test "a piece needs a known format and a real sample rate" {
  with_server(() => {
    ann = sign_up("ann")
    for rest in [`0,"sample_format":"s16le"}`, `48000,"sample_format":"u8"}`, `48000}`] {
      expect ann.post("/pieces", `{"title":"Rain","sample_rate":` + rest).status() == 400
    }
  })
}

test "a title has up to 200 characters" {
  with_server(() => {
    ann = sign_up("ann")
    for (count, status) in [(0, 400), (200, 201), (201, 400)] {
      start = `{"sample_rate":48000,"sample_format":"s16le","title":"`
      expect ann.post("/pieces", start + "ö".repeat(count) + `"}`).status() == status
    }
  })
}

test "every member sees a published piece, and nobody changes it until it's withdrawn" {
  with_server(() => {
    (ann, bo) = (sign_up("ann"), sign_up("bo"))
    id = add_piece(ann)
    expect ann.post("/pieces/{id}/publish", "").status() == 409
    _ = upload(ann, id, "left", 30, 0, "ab")
    expect bo.get("/pieces").int_at("items.size") == 0

    expect ann.post("/pieces/{id}/publish", "").status() == 204
    expect bo.get("/pieces").text_at("items.0.id") == id
    expect bo.get("/pieces/{id}/channels/left").body == "ab"
    for (member, status) in [(ann, 409), (bo, 403)] {
      expect upload(member, id, "left", 30, 0, "cd").status() == status
      expect member.delete("/pieces/{id}/channels/left").status() == status
    }

    expect bo.post("/pieces/{id}/withdraw", "").status() == 403
    expect bo.delete("/pieces/{id}").status() == 403

    expect ann.post("/pieces/{id}/withdraw", "").status() == 204
    expect bo.get("/pieces/{id}/channels/left").status() == 404
    expect upload(ann, id, "left", 30, 0, "cd").status() == 200
  })
}

fn names_in(listing: scenarios.Reply) -> List<Text> {
  List.filled_by(listing.int_at("items.size"), i => listing.text_at("items.{i}.name"))
}

test "published pieces are listed by the bytes of their titles, and one's own from the oldest" {
  with_server(() => {
    ann = Film.stereo_draft().ann
    for title in ["Wind", "Rain", "ash", "Étude"] {
      piece = add_piece(ann, title: title)
      _ = upload(ann, piece, "solo", 0, 0, "ab")
      expect ann.post("/pieces/{piece}/publish", "").status() == 204
    }

    expect names_in(ann.get("/pieces")) == ["Rain", "Wind", "ash", "Étude"]
    expect names_in(ann.get("/me/pieces")) == ["Film", "Wind", "Rain", "ash", "Étude"]
    for (limit, status) in [(0, 400), (1, 200), (200, 200), (201, 400)] {
      expect ann.get("/pieces?limit={limit}").status() == status
    }
  })
}

test "an upload that races with publishing is either refused or in the piece from the start" {
  with_server(() => {
    (ann, bo) = (sign_up("ann"), sign_up("bo"))
    id = add_piece(ann)
    _ = upload(ann, id, "left", 30, 0, "ab")
    (uploaded, first_seen) = simulate(only: [], () => {
      tasks.all(
        () => upload(ann, id, "right", -30, 0, "cd").status(),
        () => {
          _ = ann.post("/pieces/{id}/publish", "")
          bo.get("/pieces/{id}").int_at("channels.size")
        },
      )
    })

    expect (uploaded, first_seen) is (201, 2) | (409, 1)
    expect bo.get("/pieces/{id}").int_at("channels.size") == first_seen
  })
}
