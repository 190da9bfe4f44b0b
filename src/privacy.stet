// Proves that looking up a piece tells nobody else about a draft. Handlers can only see inside a
// piece by these lookups, as main.stet claims. Nothing calls this code.
import error
import server/http { SignedIn }
import server/private_rows { Private }
import server/saved_state { Tx }
import ./access
import ./piece { Piece }
import ./state { State }

type Outcome = found(Piece) | refused(error.Error)

fn outcome_of(find: fn() -> Piece fails error.Error) -> Outcome {
  :found(find() catch refusal { return :refused(refusal) })
}

// Whatever someone asks to read or to change, they get the same piece or the same refusal whether
// or not another member has this draft. Nor does it have an entry in a list.
pub fn draft_is_hidden(
  edit state: State,
  caller: SignedIn<Text>,
  tx: Tx,
  asked_id: Str,
  draft_id: Text,
  composer: Str,
  draft: Piece,
) -> ProofOnly<Bool> fails nothing {
  claim result

  if draft.is_published or composer == caller.id or composer == tx.user_id {
    return proof_only(true)
  }

  state.pieces.remove(draft_id)
  read_without = outcome_of(() => access.visible_piece(state, caller, asked_id))
  change_without = outcome_of(() => access.own_piece(state, tx, asked_id))

  stored = Private(composer, draft)
  is_listed = access.read_piece(caller, stored) is not none
  state.pieces.put(draft_id, stored)
  read_with = outcome_of(() => access.visible_piece(state, caller, asked_id))
  change_with = outcome_of(() => access.own_piece(state, tx, asked_id))
  proof_only(
    identical(read_without, read_with) and identical(change_without, change_with) and not is_listed
  )
}
