import server/scenarios { count_files_containing, day, wait }
import ./helpers { add_piece, add_venue, file_path, seats_at, sign_up, upload, with_server }

with scenarios

test "a member has at most 20 tokens" {
  with_server(() => {
    from_joining = sign_up("bo")
    later = List.filled_by(20, _ => helpers.log_in("bo"))
    expect from_joining.get("/venues").status() == 401
    for bo in later { expect bo.get("/venues").status() == 200 }
  })
}

test "a token lasts 30 days, even if it's in use" {
  with_server(() => {
    bo = sign_up("bo")
    wait(day * 29)
    expect bo.get("/venues").status() == 200
    wait(day + 1m)
    expect bo.get("/venues").status() == 401
  })
}

test "an old session needs the password to delete the account" {
  with_server(() => {
    ann = sign_up("ann")
    wait(day)
    expect ann.delete("/me").status() == 403
    expect ann.call("DELETE", "/me", `{"password":"ann password"}`).status() == 204
  })
}

test "closing an account deletes its venues and published pieces, and nobody else's" {
  with_server(() => {
    (ann, bo) = (sign_up("ann"), sign_up("bo"))
    for member in [ann, bo] {
      piece = add_piece(member)
      _ = upload(member, piece, "solo", 0, 0, "ab")
      _ = member.post("/pieces/{piece}/publish", "")
      _ = add_venue(member, seats_at([0]))
    }

    for _ in 0..3 {
      piece = add_piece(ann)
      _ = upload(ann, piece, "solo", 0, 0, "ann's samples!")
      _ = ann.post("/pieces/{piece}/publish", "")
    }

    expect ann.delete("/me").status() == 204
    wait(10s)
    expect count_files_containing("ann's samples!") == 0
    (pieces, venues) = (bo.get("/pieces"), bo.get("/venues"))
    expect pieces.int_at("items.size") == 1 and venues.int_at("items.size") == 1
    path = file_path(bo, pieces.text_at("items.0.id"), venues.text_at("items.0.id"))
    expect pieces.contains("Rain by bo") and venues.contains("Hall of bo")
    expect bo.get(path).body == "ab"
  })
}
