// Who may do what. Handlers find rows through these functions, and don't test the caller
// themselves.
import error
import server/http { SignedIn }
import server/private_rows { Private }
import server/saved_state { Tx }
import ./piece { Piece }
import ./pin { Pin }
import ./state { State }
import ./venue { Venue }

// Every member may see a venue, but only its technician may change it.
pub fn check_owns_venue(state: State, tx: Tx, id: Str) {
  if error.found(state.venues.get(id)).technician != tx.user_id {
    fail error.forbidden("only its technician can change a venue", code: "not_yours")
  }
}

spec fn contents_of(stored: Private<Piece>) -> Piece? {
  stored.read(private_rows.read_as(stored.owner))
}

spec fn may_see(member_id: Str, stored: Private<Piece>) -> Bool {
  stored.owner == member_id or contents_of(stored)?.is_published == true
}

spec fn is_stored_at(piece: Piece, state: State, id: Str) -> Bool {
  state.pieces.get(id) is some(stored) and identical(contents_of(stored), some(piece))
}

// Returns none if the caller may not see this piece.
pub fn read_piece(caller: SignedIn<Text>, stored: Private<Piece>) -> Piece? {
  // Only its composer sees a piece that isn't published.
  claim if result is some(piece) { piece.is_published or stored.owner == caller.id }
  claim (result is not none) == may_see(caller.id, stored)
  claim result is none or identical(result, contents_of(stored))

  piece = try stored.read(private_rows.read_as(stored.owner))
  if piece.is_published or stored.owner == caller.id { piece } else { none }
}

// Someone else's draft gets 404, as if it didn't exist.
pub fn visible_piece(state: State, caller: SignedIn<Text>, id: Str) -> Piece {
  claim succeeds == (state.pieces.get(id) is some(stored) and may_see(caller.id, stored))
  claim if succeeds { is_stored_at(result, state, id) }

  error.found(read_piece(caller, error.found(state.pieces.get(id))))
}

// The piece, if this change is made for its composer.
pub fn own_piece(state: State, tx: Tx, id: Str) -> Piece {
  claim succeeds == (state.pieces.get(id)?.owner == tx.user_id)
  claim if succeeds { is_stored_at(result, state, id) }

  stored = error.found(state.pieces.get(id))
  piece = error.found(stored.read(private_rows.read_as(stored.owner)))
  if stored.owner == tx.user_id { return piece }
  if not piece.is_published { fail error.not_found() }
  fail error.forbidden("only its composer can change a piece", code: "not_yours")
}

// A piece, a venue, and the pins that it has there.
pub data Booking { piece: Piece, venue: Venue, pins: List<Pin> }

// Pins name a piece's channels, so they're only for those who may see it.
pub fn visible_booking(state: State, caller: SignedIn<Text>, id: Str, venue_id: Str) -> Booking {
  claim succeeds
    == (state.pieces.get(id) is some(stored)
      and may_see(caller.id, stored)
      and state.venues.has(venue_id))
  claim if succeeds { is_stored_at(result.piece, state, id) }
  claim if succeeds {
    identical(state.venues.get(venue_id)?.venue, some(result.venue))
  }

  claim if succeeds {
    match state.pins.get((venue_id, id)) {
      some(stored) => stored.read(private_rows.read_as(stored.owner)) == some(result.pins)
      none => result.pins.is_empty()
    }
  }

  piece = visible_piece(state, caller, id)
  venue = error.found(state.venues.get(venue_id)).venue
  stored = state.pins.get((venue_id, id)) else return Booking { piece, venue, pins: [] }
  pins = stored.read(private_rows.read_as(stored.owner)) else panic("its owner can read a row")
  Booking { piece, venue, pins }
}
