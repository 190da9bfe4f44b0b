import codec
import sha256
import server/scenarios { count_files_containing, main_host, wait }
import ./helpers {
  Film, add_piece, channel_path, has_files_for, is_refused, seats_at, sign_up, upload, venue_json,
  with_server,
}

with scenarios

test "a channel is kept as it was sent, and can be replaced and removed" {
  with_server(() => {
    ann = sign_up("ann")
    piece = add_piece(ann, "s24le")
    path = "/pieces/{piece}/channels/left"
    samples: List<u8> = [0, 255, 128, 10, 13, 0]
    expect ann.call_with_bytes("PUT", "{path}?azimuth=22.5&elevation=-10&offset=7", samples)
        .status()
      == 201
    expect ann.get("/pieces/{piece}").json_at("channels.0")
      == `{"name":"left","azimuth":22.5,"elevation":-10,"kind":"main","offset":7,"samples":2,`
        + `"sha256":"`
        + codec.hex(sha256.sha256(samples))
        + `"}`
    expect ann.get(path).bytes() == samples

    expect upload(ann, piece, "left", 30, 0, "abc").status() == 200
    expect ann.get(path).body == "abc"
    expect ann.delete(path).status() == 204
    expect ann.get(path).status() == 404 and ann.delete(path).status() == 404
  })
}

test "a channel's name may have 100 characters, and a longer one is told the limit" {
  character = each("a", "ö", "🎻")
  with_server(() => {
    ann = sign_up("ann")
    (piece, longest) = (add_piece(ann), character.repeat(100))
    expect upload(ann, piece, longest, 0, 0, "ab").status() == 201
    expect ann.get(channel_path(piece, longest)).body == "ab"
    for length in [101, 300] {
      refusal = upload(ann, piece, character.repeat(length), 0, 0, "ab")
      expect refusal.status() == 400 and refusal.text_at("message").contains("100 characters")
    }

    expect ann.get("/pieces/{piece}").int_at("channels.size") == 1
  })
}

test "a channel's name may have punctuation, but no slash or control character, and isn't . or .." {
  with_server(() => {
    film = Film.stereo_draft()
    for name in ["a/b", ".", "..", "a\tb", "a\r\nb: c", "a\0", "a\u{7f}", `a\..`, "..;a"] {
      expect is_refused(upload(film.ann, film.piece, name, 0, 0, "ab"), 400, "odd_path")
    }

    for name in [`a\b`, "...", `Étude: "a" c?`, `a "b"; c`] {
      stored = upload(film.ann, film.piece, name, 0, 0, "ab")
      expect stored.status() == 201 and stored.text_at("name") == name
      expect film.ann.get(film.channel(name)).body == "ab"
    }
  })
}

test "the file of a refused, replaced or removed channel is soon deleted" {
  with_server(() => {
    ann = sign_up("ann")
    piece = add_piece(ann)
    expect upload(ann, piece, "left", 0, 0, "refused").status() == 400
    for (name, samples) in [("left", "replaced"), ("left", "retained"), ("right", "removed!")] {
      _ = upload(ann, piece, name, 0, 0, samples)
    }

    _ = ann.delete("/pieces/{piece}/channels/right")
    wait(10s)
    expect ["refused", "replaced", "removed!"].all(samples => count_files_containing(samples) == 0)
    expect has_files_for(1)
    expect ann.get("/pieces/{piece}/channels/left").body == "retained"
  })
}

type Clearing = delete_channel | withdraw_and_delete_channel | delete_piece | close_account

test "once the disk is full, a composer can make room by deleting samples" {
  clearing = each(Clearing.all)
  with_server(() => {
    (ann, bo) = (sign_up("ann"), sign_up("bo"))
    (piece, other) = (add_piece(ann), add_piece(bo))
    _ = upload(ann, piece, "long", 0, 0, "unwanted".repeat(250_000))
    if clearing is :withdraw_and_delete_channel { _ = ann.post("/pieces/{piece}/publish", "") }

    // The store's own file has some room left, so use that up too.
    main_host().edit_disk(disk => { disk.free_bytes = 0 })
    while bo.post("/venues", venue_json("Hall", seats_at([0]))).status() == 201 {}
    expect upload(bo, other, "solo", 0, 0, "ab").status() == 507

    if clearing is :withdraw_and_delete_channel {
      expect ann.post("/pieces/{piece}/withdraw", "").status() == 204
    }

    path = match clearing {
      :delete_channel | :withdraw_and_delete_channel => "/pieces/{piece}/channels/long"
      :delete_piece => "/pieces/{piece}"
      :close_account => "/me"
    }

    expect ann.delete(path).status() == 204
    wait(1m)
    expect count_files_containing("unwanted") == 0
    expect upload(bo, other, "solo", 0, 0, "ab").status() == 201
  })
}
