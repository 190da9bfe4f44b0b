// These tests break each rule in `State.rules` on purpose. The routes never do, so nothing else
// would notice if a rule were weakened or removed.

// Returns whether the rules let `user_id` make this edit to what Ann has saved.
fn is_allowed(user_id: Str, make_edit: fn(edit State)) -> Bool {
  var before = State {}
  put_piece(edit before, "draft", "ann")
  put_venue(edit before, "hall", "ann")
  var after = copy before, tx = saved_state.fake_tx(user_id, Moment.epoch())
  make_edit(edit after)
  saved_state.run_rules(before, after, edit tx)
  tx.broken_rule is none
}

fn put_venue(edit state: State, id: Str, technician: Str) {
  state.venues.put(id, VenueRow { technician, venue: Venue { name: "Hall", outputs: [none] } })
}

fn put_piece(edit state: State, id: Str, composer: Str) {
  piece = Piece { title: "Rain", sample_rate: 48_000, sample_format: :s16le }
  state.pieces.put(id, Private(composer, piece))
}

test "only its composer can change a piece" {
  expect is_allowed("ann", state => state.pieces.remove("draft"))
  expect not is_allowed("bo", state => state.pieces.remove("draft"))
  expect not is_allowed("bo", state => put_piece(edit state, "draft", "bo"))
  expect not is_allowed("bo", state => put_piece(edit state, "forgery", "ann"))
}

test "a member has at most 1,000 pieces" {
  expect is_allowed("ann", state => for i in 1..1_000 { put_piece(edit state, "{i}", "ann") })
  expect not is_allowed("ann", state => for i in 1..1_001 { put_piece(edit state, "{i}", "ann") })
}

test "only its technician can change a venue" {
  expect is_allowed("ann", state => state.venues.remove("hall"))
  expect not is_allowed("bo", state => state.venues.remove("hall"))
  expect not is_allowed("bo", state => put_venue(edit state, "hall", "bo"))
  expect not is_allowed("bo", state => put_venue(edit state, "cellar", "ann"))
}

test "a member has at most 200 venues" {
  expect is_allowed("ann", state => for i in 1..200 { put_venue(edit state, "{i}", "ann") })
  expect not is_allowed("ann", state => for i in 1..201 { put_venue(edit state, "{i}", "ann") })
}

test "what a removed member owned is deleted, and nothing else is" {
  var state = State {}, tx = saved_state.fake_tx("ann", Moment.epoch())
  for member in ["ann", "bo"] {
    put_piece(edit state, member, member)
    put_venue(edit state, member, member)
  }

  state.remove_member(edit tx, "ann")
  expect state.pieces.all().keys() == ["bo"] and state.venues.all().keys() == ["bo"]
}
