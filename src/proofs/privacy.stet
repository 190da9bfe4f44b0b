// Proves that looking up a piece tells nobody else about a draft. Handlers can only see inside a
// piece by these lookups, as main.stet claims. Nothing calls this code.
import error
import server/http { SignedIn }
import server/private_rows { Private }
import server/saved_state { Tx }
import ../access
import ../piece { Piece }
import ../pin { Pin }
import ../state { State }

type Outcome<T> = found(T) | refused(error.Error)

fn outcome_of<T: Owned>(find: fn() -> T fails error.Error) -> Outcome<T> {
  :found(find() catch refusal { return :refused(refusal) })
}

// Whatever someone asks to read or to change, they get the same piece or the same refusal whether
// or not another member has this draft. Nor does it have an entry in a list.
pub fn draft_is_hidden(
  edit state: State,
  caller: SignedIn<Text>,
  tx: Tx,
  asked_id: Str,
  draft_id: Text,
  composer: Str,
  draft: Piece,
) -> ProofOnly<Bool> fails nothing {
  claim result

  if draft.is_published or composer == caller.id or composer == tx.user_id {
    return proof_only(true)
  }

  state.pieces.remove(draft_id)
  read_without = outcome_of(() => access.visible_piece(state, caller, asked_id))
  change_without = outcome_of(() => access.own_piece(state, tx, asked_id))

  stored = Private(composer, draft)
  is_listed = access.read_piece(caller, stored) is not none
  state.pieces.put(draft_id, stored)
  read_with = outcome_of(() => access.visible_piece(state, caller, asked_id))
  change_with = outcome_of(() => access.own_piece(state, tx, asked_id))
  proof_only(
    identical(read_without, read_with) and identical(change_without, change_with) and not is_listed
  )
}

// The same goes for asking for pins or an arrangement, even if the draft has pins in that venue.
pub fn pins_are_hidden(
  edit state: State,
  caller: SignedIn<Text>,
  asked_id: Str,
  venue_id: Text,
  draft_id: Text,
  composer: Str,
  draft: Piece,
  pins: Private<List<Pin>>,
) -> ProofOnly<Bool> fails nothing {
  claim result

  if draft.is_published or composer == caller.id { return proof_only(true) }

  state.pieces.remove(draft_id)
  state.pins.remove((venue_id, draft_id))
  without = outcome_of(() => access.visible_booking(state, caller, asked_id, venue_id))

  state.pieces.put(draft_id, Private(composer, draft))
  state.pins.put((venue_id, draft_id), pins)
  with_draft = outcome_of(() => access.visible_booking(state, caller, asked_id, venue_id))
  proof_only(identical(without, with_draft))
}
