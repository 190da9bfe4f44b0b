// The routes by which composers keep their pieces.
import json { Json }
import server/http { Created, Reply, Request, Response, SignedIn }
import server/private_rows { Private }
import server/verbs { Verbs }
import ./access
import ./kind { Kind }
import ./listing { Entry, Listing, Wanted }
import ./piece { Channel, Piece, Title }
import ./samples { SampleFormat, SampleRate }
import ./state { database }

pub fn add_routes(edit router: http.Router<Text>) {
  router.read("GET /pieces", list_published)
  router.read("GET /me/pieces", list_own)
  router.read("GET /pieces/:id", show)
  router.write("POST /pieces", create)
  router.write("DELETE /pieces/:id", delete)
  router.write("POST /pieces/:id/publish", publish)
  router.write("POST /pieces/:id/withdraw", withdraw)
}

pub data ChannelResponse is Json {
  name: Text,
  azimuth: F64,
  elevation: F64,
  kind: Kind,
  offset: Int,
  samples: Int,
  sha256: Text,
}

data PieceResponse is Json {
  id: Text,
  title: Text,
  sample_rate: Int,
  sample_format: SampleFormat,
  is_published: Bool,
  channels: List<ChannelResponse>,
}

pub fn describe_channel(piece: Piece, name: Str, channel: Channel) -> ChannelResponse {
  ChannelResponse {
    name,
    azimuth: channel.direction.azimuth,
    elevation: channel.direction.elevation,
    kind: channel.kind,
    offset: channel.offset,
    samples: piece.sample_count(channel),
    sha256: channel.file.sha256,
  }
}

fn describe(id: Str, piece: Piece) -> PieceResponse {
  Piece { title, sample_rate, sample_format, is_published, .. } = piece
  channels = piece.channels.map((name, channel) => describe_channel(piece, name, channel))
  PieceResponse { id, title, sample_rate, sample_format, is_published, channels }
}

data NewPiece is Json { title: Title, sample_rate: SampleRate, sample_format: SampleFormat }

fn create(caller: SignedIn<Text>, request: Request, new: NewPiece) -> Response {
  NewPiece { title, sample_rate, sample_format } = new
  piece = Piece { title, sample_rate, sample_format }
  database.write(request, caller, (state, tx) => {
    id = tx.new_id()
    state.pieces.insert(id, Private(tx.user_id, piece))
    Created(describe(id, piece)).respond()
  })
}

// Returns none if the caller may not see this piece.
fn entry_for(caller: SignedIn<Text>, id: Str, stored: Private<Piece>) -> Entry? {
  piece = try access.read_piece(caller, stored)
  Entry { id, name: piece.title }
}

fn list_published(caller: SignedIn<Text>, request: Request, wanted: Wanted) -> Listing {
  database.read(request, state => {
    rows = state.pieces.all_by(it => it.published_title)
    page = rows.page(wanted.from, wanted.limit, (id, stored) => entry_for(caller, id, stored))
    Listing { items: page.items, next: page.next }
  })
}

fn list_own(caller: SignedIn<Text>, request: Request, wanted: Wanted) -> Listing {
  database.read(request, state => {
    rows = state.pieces.all_with_key(it => it.composer, caller.id)
    page = rows.page(wanted.from, wanted.limit, (id, stored) => entry_for(caller, id, stored))
    Listing { items: page.items, next: page.next }
  })
}

fn show(caller: SignedIn<Text>, request: Request, id: Str) -> PieceResponse {
  database.read(request, state => describe(id, access.visible_piece(state, caller, id)))
}

fn delete(caller: SignedIn<Text>, request: Request, id: Str) -> Response {
  database.write(request, caller, (state, tx) => {
    _ = access.own_piece(state, tx, id)
    state.pieces.remove(id)
    http.empty(204)
  })
}

fn publish(caller: SignedIn<Text>, request: Request, id: Str) -> Response {
  database.write(request, caller, (state, tx) => {
    piece = access.own_piece(state, tx, id)
    piece.check_has_channels()
    state.pieces.put(id, Private(tx.user_id, Piece { ..piece, is_published: true }))
    http.empty(204)
  })
}

fn withdraw(caller: SignedIn<Text>, request: Request, id: Str) -> Response {
  database.write(request, caller, (state, tx) => {
    piece = access.own_piece(state, tx, id)
    tx.allow_when_full()  // so that its channels can be deleted, to make room
    state.pieces.put(id, Private(tx.user_id, Piece { ..piece, is_published: false }))
    http.empty(204)
  })
}
