// The stored data, and the rules that every change to it has to pass.
import server/private_rows { Private }
import server/saved_state { Tx }
import server/store
import ./piece { Piece }
import ./venue { Venue }

const max_pieces_per_member = 1_000
const max_venues_per_member = 200

// Every member may see every venue, so these rows aren't private.
pub data VenueRow { technician: Text, venue: Venue }

pub data VenueIndexes { technician: store.Index<Text> }

pub VenueIndexes is store.Indexes<Text, VenueRow> {
  fn add_keys(edit self, _id: Text, row: VenueRow) { @technician.add(row.technician) }
}

pub data PieceIndexes { composer: store.Index<Text>, published_title: store.Index<Text> }

pub PieceIndexes is store.Indexes<Text, Private<Piece>> {
  fn add_keys(edit self, _id: Text, stored: Private<Piece>) {
    @composer.add(stored.owner)
    piece = stored.read_for_index(@published_title)
    if piece.is_published { @published_title.add(piece.title) }
  }
}

pub type State {
  // A piece's owner is its composer. Handlers can only look inside one through access.stet.
  pub pieces: store.Table<Text, Private<Piece>, store.InMemory, PieceIndexes> = store.Table(),
  pub venues: store.Table<Text, VenueRow, store.InMemory, VenueIndexes> = store.Table(),
}

pub State is store.Tables

pub const database = saved_state.Database<State>.new()

// Deletes what a removed member owned. The library calls it as that member.
pub fn State.remove_member(edit self, edit tx: Tx, _member_id: Str) {
  State { pieces: _, venues: _ } = self  // A new table won't compile until it's listed here.
  for id in @pieces.all_with_key(it => it.composer, tx.user_id).keys() { @pieces.remove(id) }
  for id in @venues.all_with_key(it => it.technician, tx.user_id).keys() { @venues.remove(id) }
}

pub State is saved_state.Stored {
  keeps_members = true
  keeps_files = true

  // This runs after every change, whichever route made it. If a rule is broken, nothing is saved.
  fn rules(before: State, after: State, edit tx: Tx) {
    State { pieces, venues } = after  // A new table won't compile until it's listed here.

    only_own_pieces = pieces.all_old_rows(before.pieces, row => row.owner == tx.user_id)
      and pieces.all_new_values(before.pieces, row => row.owner, id => id == tx.user_id)
    kept_only_own_pieces = tx.keeps_rule("only its composer can change a piece", only_own_pieces)
    proved require kept_only_own_pieces

    published_is_fixed = pieces.all_changes(before.pieces, (_, old_row, new_row) => {
      composer = private_rows.read_as(tx.user_id)
      was = old_row?.read(composer) else return true
      now = new_row?.read(composer) else return true
      not was.is_published or was == Piece { ..now, is_published: true }
    })

    kept_published_is_fixed =
      tx.keeps_rule("a published piece can only be withdrawn or deleted", published_is_fixed)
    proved require kept_published_is_fixed

    tx.guard_rule(
      "a member has at most 1,000 pieces",
      pieces.count_by(it => it.composer, tx.user_id) <= max_pieces_per_member,
      message: "You have too many pieces.",
    )

    only_own_venues = venues.all_old_rows(before.venues, row => row.technician == tx.user_id)
      and venues.all_new_values(before.venues, row => row.technician, id => id == tx.user_id)
    kept_only_own_venues = tx.keeps_rule("only its technician can change a venue", only_own_venues)
    proved require kept_only_own_venues

    tx.guard_rule(
      "a member has at most 200 venues",
      venues.count_by(it => it.technician, tx.user_id) <= max_venues_per_member,
      message: "You have too many venues.",
    )
  }
}
