// These tests break each rule in `State.rules` on purpose. The routes never do, so nothing else
// would notice if a rule were weakened or removed.
import ./direction { Direction }
import ./piece { Channel, SampleFile }

// Returns whether the rules let `user_id` make this edit to what Ann has saved.
fn is_allowed(user_id: Str, make_edit: fn(edit State)) -> Bool {
  var before = State {}
  put_piece(edit before, "draft", "ann")
  before.pieces.put("premiere", Private("ann", Piece { ..rain(), is_published: true }))
  put_venue(edit before, "hall", "ann")
  put_pins(edit before, "hall", "premiere", "ann")
  is_allowed_from(before, user_id, make_edit)
}

fn is_allowed_from(before: State, user_id: Str, make_edit: fn(edit State)) -> Bool {
  var after = copy before, tx = saved_state.fake_tx(user_id, Moment.epoch())
  make_edit(edit after)
  saved_state.run_rules(before, after, edit tx)
  tx.broken_rule is none
}

fn put_venue(edit state: State, id: Str, technician: Str) {
  state.venues.put(id, VenueRow { technician, venue: Venue { name: "Hall", outputs: [none] } })
}

fn put_pins(edit state: State, venue: Str, piece: Str, technician: Str) {
  state.pins.put((venue, piece), Private(technician, List<Pin>()))
}

fn rain() -> Piece {
  Piece { title: "Rain", sample_rate: 48_000, sample_format: :s16le }
}

fn put_piece(edit state: State, id: Str, composer: Str) {
  state.pieces.put(id, Private(composer, rain()))
}

test "only its composer can change a piece" {
  expect is_allowed("ann", state => state.pieces.remove("draft"))
  expect not is_allowed("bo", state => state.pieces.remove("draft"))
  expect not is_allowed("bo", state => put_piece(edit state, "draft", "bo"))
  expect not is_allowed("bo", state => put_piece(edit state, "forgery", "ann"))
}

test "a published piece can only be withdrawn or deleted" {
  faster = Private("ann", Piece { ..rain(), sample_rate: 96_000, is_published: each(false, true) })
  expect is_allowed("ann", state => state.pieces.put("draft", faster))
  expect not is_allowed("ann", state => state.pieces.put("premiere", faster))
  expect is_allowed("ann", state => put_piece(edit state, "premiere", "ann"))
  expect is_allowed("ann", state => state.pieces.remove("premiere"))
}

test "a change touches at most one piece" {
  expect not is_allowed("ann", state => for id in ["draft", "premiere"] { state.pieces.remove(id) })
  expect not is_allowed("ann", state => {
    put_samples(edit state, 2)
    put_piece(edit state, "premiere", "ann")
  })
}

test "a member has at most 1,000 pieces" {
  add_one_to = each(999, 1_000)
  var before = State {}
  for i in 0..add_one_to { put_piece(edit before, "{i}", "ann") }
  is_added = is_allowed_from(before, "ann", state => put_piece(edit state, "new", "ann"))
  expect is_added == (add_one_to < 1_000)
}

fn put_samples(edit state: State, size: Size) {
  var piece = rain()
  piece.channels["solo"] = Channel {
    direction: Direction { azimuth: 0.0, elevation: 0.0 },
    offset: 0,
    file: SampleFile { id: "solo", size, sha256: "" },
  }

  state.pieces.put("draft", Private("ann", piece))
}

test "a member has at most 256 GiB of samples" {
  expect is_allowed("ann", state => put_samples(edit state, 256 << 30))
  expect not is_allowed("ann", state => put_samples(edit state, (256 << 30) + 2))
}

test "only its technician can change a venue" {
  expect is_allowed("ann", state => state.venues.remove("hall"))
  expect not is_allowed("bo", state => state.venues.remove("hall"))
  expect not is_allowed("bo", state => put_venue(edit state, "hall", "bo"))
  expect not is_allowed("bo", state => put_venue(edit state, "cellar", "ann"))
}

test "a member has at most 200 venues" {
  expect is_allowed("ann", state => for i in 1..200 { put_venue(edit state, "{i}", "ann") })
  expect not is_allowed("ann", state => for i in 1..201 { put_venue(edit state, "{i}", "ann") })
}

test "only its technician can change a venue's pins" {
  member = each("ann", "bo")
  expect is_allowed(member, state => put_pins(edit state, "hall", "draft", member))
    == (member == "ann")
  expect is_allowed(member, state => state.pins.remove(("hall", "premiere"))) == (member == "ann")
  expect not is_allowed("bo", state => put_pins(edit state, "hall", "premiere", "bo"))
}

test "nobody can add pins for a piece or a venue that's gone" {
  member = each("ann", "bo")
  expect not is_allowed(member, state => put_pins(edit state, "hall", "nothing", member))
  expect not is_allowed(member, state => put_pins(edit state, "nowhere", "draft", member))
}

test "what a removed member owned is deleted, and nothing else is" {
  var state = State {}
  for (id, member) in [("ann", "ann"), ("bo", "bo"), ("more", "ann")] {
    put_piece(edit state, id, member)
    put_venue(edit state, id, member)
  }

  tx = saved_state.fake_tx("ann", Moment.epoch())
  for has_more in [true, true, true, true, false] {
    expect state.remove_more_of_member(tx) == has_more
  }

  expect state.pieces.all().keys() == ["bo"] and state.venues.all().keys() == ["bo"]
}

test "an upload that has been abandoned can't be finished" {
  var state = State {}, tx = saved_state.fake_tx("", Moment.epoch())
  for id in ["late", "in time"] { state.uploads.insert(id, Moment.epoch()) }
  state.abandon_upload(edit tx, "late")
  expect not state.finish_upload("late")
  expect state.finish_upload("in time")
  expect state.uploads.all().keys().is_empty()
}
