// Who may do what. Handlers find rows through these functions, and don't test the caller
// themselves.
import error
import server/saved_state { Tx }
import ./state { State }

// Every member may see a venue, but only its technician may change it.
pub fn check_owns_venue(state: State, tx: Tx, id: Str) {
  if error.found(state.venues.get(id)).technician != tx.user_id {
    fail error.forbidden("only its technician can change a venue", code: "not_yours")
  }
}
