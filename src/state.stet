// The stored data, and the rules that every change to it has to pass.
import system
import server/jobs
import server/private_rows { Private }
import server/saved_state { Tx }
import server/store
import ./piece { Piece }
import ./pin { Pin }
import ./venue { Venue }

const max_bytes_per_member = 256 << 30
const max_pieces_per_member = 1_000
const max_venues_per_member = 200
const pin_lists_per_change = 1_000

// Every member may see every venue, so these rows aren't private.
pub data VenueRow { technician: Text, venue: Venue }

pub data VenueIndexes { technician: store.Index<Text> }

pub VenueIndexes is store.Indexes<Text, VenueRow> {
  fn add_keys(edit self, _id: Text, row: VenueRow) { @technician.add(row.technician) }
}

pub data PieceIndexes {
  composer: store.Index<Text>,
  published_title: store.Index<Text>,
  file: store.Index<Text>,
  bytes_by_composer: store.Index<Text>,
}

pub PieceIndexes is store.Indexes<Text, Private<Piece>> {
  fn add_keys(edit self, _id: Text, stored: Private<Piece>) {
    @composer.add(stored.owner)
    piece = stored.read_for_index(@published_title)
    if piece.is_published { @published_title.add(piece.title) }
    channels = stored.read_for_index(@file).channels
    for _, channel in channels { @file.add_unique(channel.file.id) }
    @bytes_by_composer.add_amount(stored.owner, channels.values().sum(channel => channel.file.size))
  }
}

pub data PinIndexes { venue_or_piece: store.Index<Text> }

pub PinIndexes is store.Indexes<(Text, Text), Private<List<Pin>>> {
  fn add_keys(edit self, key: (Text, Text), _stored: Private<List<Pin>>) {
    @venue_or_piece.add(key.0)
    @venue_or_piece.add(key.1)
  }
}

pub data UploadIndexes { deadline: store.Due }

pub UploadIndexes is store.Indexes<Text, Moment> {
  fn add_keys(edit self, _id: Text, deadline: Moment) { @deadline.add(deadline) }
}

// The ids of sample files that are to be removed from the disk.
pub data Removals {}

pub Removals is jobs.Queue {
  name = "removals"
  max_backlog_from_jobs = system.no_limit  // Each job stands for a file, so they can't multiply.
}

// The ids of deleted venues and pieces that had more pins than one change can remove.
pub data Unpinnings {}

pub Unpinnings is jobs.Queue { name = "unpinnings" }

pub type State {
  // A piece's owner is its composer. Handlers can only look inside one through access.stet.
  pub pieces: store.Table<Text, Private<Piece>, store.InMemory, PieceIndexes> = store.Table(),
  pub venues: store.Table<Text, VenueRow, store.InMemory, VenueIndexes> = store.Table(),
  // A key is a venue's id and a piece's, and the owner is the technician. These are private too,
  // since they name the piece's channels.
  pub pins: store.Table<(Text, Text), Private<List<Pin>>, store.InMemory, PinIndexes> =
    store.Table(),
  // The sample files that are still arriving, each with the time to give up on it.
  pub uploads: store.Table<Text, Moment, store.InMemory, UploadIndexes> = store.Table(),
}

pub State is store.Tables

pub const database = saved_state.Database<State>.new()

// Deletes one of the pieces of the member that this change is for, or if they have none left, one
// of their venues, which may have pins for many pieces. Returns whether it has to be called again.
pub fn State.remove_more_of_member(edit self, tx: Tx) -> Bool {
  // A new table won't compile until it's listed here.
  State { pieces: _, venues: _, pins: _, uploads: _ } = self
  if @pieces.all_with_key(it => it.composer, tx.user_id).limit(1).keys() is [id] {
    if @pieces.get(id)?.owner != tx.user_id { panic("pieces are indexed by their composer") }
    @pieces.remove(id)
    return true
  }

  [id] = @venues.all_with_key(it => it.technician, tx.user_id).limit(1).keys() else return false
  if @venues.get(id)?.technician != tx.user_id { panic("venues are indexed by their technician") }
  @venues.remove(id)
  true
}

// Removes the pins of a venue or a piece that has been deleted. Every other writer waits for a
// change, so this leaves a job if there are many. Nobody can read them meanwhile.
pub fn State.remove_pins_of(edit self, edit tx: Tx, id: Str) {
  claim identical(self, State { ..old self, pins: @pins })
  claim every key: (Text, Text) {
    identical(@pins.row(key), (old self).pins.row(key))
      or (@pins.row(key) is none and (@venues.row(key.0) is none or @pieces.row(key.1) is none))
  }

  keys = @pins.all_with_key(it => it.venue_or_piece, id).limit(pin_lists_per_change).keys()
  for key in keys {
    if @venues.has(key.0) and @pieces.has(key.1) { panic("their venue or their piece is gone") }
    @pins.remove(key)
  }

  if keys.size == pin_lists_per_change {
    tx.allow_when_full()
    Unpinnings {}.add(edit tx, id, id)
  }
}

// Returns false if the upload has been abandoned. It can't be finished then, since its file may be
// gone.
pub fn State.finish_upload(edit self, file_id: Str) -> Bool {
  if not @uploads.has(file_id) { return false }
  @uploads.remove(file_id)
  true
}

// This is also safe after a change that may or may not have finished the upload.
pub fn State.abandon_upload(edit self, edit tx: Tx, file_id: Text) {
  tx.allow_when_full()
  @uploads.remove(file_id)
  @remove_if_unused(edit tx, file_id)
}

pub fn State.uses_file(self, file_id: Str) -> Bool { @pieces.count_by(it => it.file, file_id) > 0 }

// Each member's removals are queued apart, so a long backlog holds up nobody else's.
fn State.remove_if_unused(self, edit tx: Tx, file_id: Str) {
  if not @uses_file(file_id) { Removals {}.add(edit tx, tx.user_id, file_id) }
}

pub State is saved_state.Stored {
  keeps_members = true
  keeps_jobs = true

  // Whichever route replaces or deletes a channel, its file is removed once that has been saved.
  // And whichever deletes a piece or a venue, its pins go too.
  fn add_to_change(before: State, edit after: State, edit tx: Tx) {
    var file_ids = List<Text>(), deleted_ids = List<Text>()
    _ = after.venues.all_changes(before.venues, (id, _, new_row) => {
      if new_row is none { deleted_ids.push(id) }
      true
    })

    _ = after.pieces.all_changes(before.pieces, (id, old_row, new_row) => {
      if new_row is none { deleted_ids.push(id) }
      if old_row?.read(private_rows.read_as(tx.user_id)) is some(piece) {
        for _, channel in piece.channels { file_ids.push(channel.file.id) }
      }

      true
    })

    for file_id in file_ids { after.remove_if_unused(edit tx, file_id) }
    for id in deleted_ids { after.remove_pins_of(edit tx, id) }
  }

  // This runs after every change, whichever route made it. If a rule is broken, nothing is saved.
  fn rules(before: State, after: State, edit tx: Tx) {
    // A new table won't compile until it's listed here.
    State { pieces, venues, pins, uploads: _ } = after

    only_own_pieces = pieces.all_old_rows(before.pieces, row => row.owner == tx.user_id)
      and pieces.all_new_values(before.pieces, row => row.owner, id => id == tx.user_id)
    kept_only_own_pieces = tx.keeps_rule("only its composer can change a piece", only_own_pieces)
    proved require kept_only_own_pieces

    published_is_fixed = pieces.all_changes(before.pieces, (_, old_row, new_row) => {
      composer = private_rows.read_as(tx.user_id)
      was = old_row?.read(composer) else return true
      now = new_row?.read(composer) else return true
      not was.is_published or was == Piece { ..now, is_published: true }
    })

    kept_published_is_fixed =
      tx.keeps_rule("a published piece can only be withdrawn or deleted", published_is_fixed)
    proved require kept_published_is_fixed

    // Every other writer waits for a change, and a piece may have 256 files to remove.
    one_piece_at_a_time = pieces.all_changes(before.pieces, (id, _, _) => {
      pieces.all_changes(before.pieces, (other_id, _, _) => other_id == id)
    })

    kept_one_piece_at_a_time =
      tx.keeps_rule("a change touches at most one piece", one_piece_at_a_time)
    proved require kept_one_piece_at_a_time

    tx.guard_rule(
      "a member has at most 1,000 pieces",
      pieces.count_by(it => it.composer, tx.user_id) <= max_pieces_per_member,
      message: "You have too many pieces.",
    )

    tx.guard_rule(
      "a member has at most 256 GiB of samples",
      pieces.sum_by(it => it.bytes_by_composer, tx.user_id) <= max_bytes_per_member,
      message: "You have no room for more samples.",
    )

    only_own_venues = venues.all_old_rows(before.venues, row => row.technician == tx.user_id)
      and venues.all_new_values(before.venues, row => row.technician, id => id == tx.user_id)
    kept_only_own_venues = tx.keeps_rule("only its technician can change a venue", only_own_venues)
    proved require kept_only_own_venues

    tx.guard_rule(
      "a member has at most 200 venues",
      venues.count_by(it => it.technician, tx.user_id) <= max_venues_per_member,
      message: "You have too many venues.",
    )

    only_own_pins = pins.all_changes(before.pins, (key, _, new_row) => {
      is_left_over = not venues.has(key.0) or not pieces.has(key.1)
      if is_left_over { new_row is none } else { venues.get(key.0)?.technician == tx.user_id }
    })

    kept_only_own_pins = tx.keeps_rule(
      "only its technician can change a venue's pins, until the venue or the piece is deleted",
      only_own_pins,
    )
    proved require kept_only_own_pins
  }
}
