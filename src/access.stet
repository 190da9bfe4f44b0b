// Who may do what. Handlers find rows through these functions, and don't test the caller
// themselves.
import error
import server/http { SignedIn }
import server/private_rows { Private }
import server/saved_state { Tx }
import ./piece { Piece }
import ./state { State }

// Every member may see a venue, but only its technician may change it.
pub fn check_owns_venue(state: State, tx: Tx, id: Str) {
  if error.found(state.venues.get(id)).technician != tx.user_id {
    fail error.forbidden("only its technician can change a venue", code: "not_yours")
  }
}

// Returns none if the caller may not see this piece.
pub fn read_piece(caller: SignedIn<Text>, stored: Private<Piece>) -> Piece? {
  claim if result is not none { stored.owner == caller.id }

  stored.read(private_rows.read_as(caller.id))
}

// Someone else's piece gets 404, as if it didn't exist.
pub fn visible_piece(state: State, caller: SignedIn<Text>, id: Str) -> Piece {
  error.found(read_piece(caller, error.found(state.pieces.get(id))))
}

// The piece, if this change is made for its composer.
pub fn own_piece(state: State, tx: Tx, id: Str) -> Piece {
  claim if succeeds { state.pieces.get(id)?.owner == tx.user_id }

  stored = error.found(state.pieces.get(id))
  error.found(stored.read(private_rows.read_as(tx.user_id)))
}
