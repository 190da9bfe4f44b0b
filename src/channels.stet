// The routes that download and delete one of a piece's channels. uploads.stet adds one.
import error
import server/http { Request, SignedIn }
import server/private_rows { Private }
import server/verbs { Verbs }
import ./access
import ./checked_reads
import ./downloads
import ./resuming
import ./state { database }

pub fn add_routes(edit router: http.Router<Text>) {
  router.stream("GET /pieces/:id/channels/:name", download)
  router.write("DELETE /pieces/:id/channels/:name", delete)
}

fn download(caller: SignedIn<Text>, edit out: http.Stream, request: Request, id: Str, name: Str) {
  piece = database.read(request, state => access.visible_piece(state, caller, id))
  file = error.found(piece.channels.get(name)).file
  resuming.check_single_channel(request)
  outcome = downloads.send(piece, http.download("{name}.raw", []), edit out, to => {
    to.set_length(file.size)
    _ = checked_reads.write(file, edit to)
  })

  if outcome is :interrupted(failure) { fail failure }
}

fn delete(caller: SignedIn<Text>, request: Request, id: Str, name: Str) -> http.Response {
  database.write(request, caller, (state, tx) => {
    var piece = access.own_piece(state, tx, id)
    tx.allow_when_full()  // The store only sees an edit, but this frees a file.
    piece.remove_channel(name)
    state.pieces.put(id, Private(tx.user_id, piece))
    http.empty(204)
  })
}
