// The routes that arrange a piece for a venue, and serve its file.
import error
import server/http { Request, SignedIn }
import server/verbs { Verbs }
import ./access
import ./arrangement { Arrangement }
import ./arrangement_json { ArrangementResponse }
import ./concert_file { ConcertFile, Container }
import ./download_name
import ./downloads { Outcome }
import ./interleave { Span }
import ./piece { Piece }
import ./resuming { Address }
import ./state { database }

pub fn add_routes(edit router: http.Router<Text>) {
  router.read("GET /pieces/:id/venues/:venue", show)
  router.stream("GET /pieces/:id/files/:name", download)
  router.stream("GET /pieces/:id/venues/:venue/file.raw", download_raw)
  router.stream("GET /pieces/:id/venues/:venue/file.wav", download_wav)
}

// Reads the piece, the venue and the pins as they were at one moment.
fn find_arrangement(caller: SignedIn<Text>, request: Request, id: Str, venue: Str) -> Arrangement {
  booking = database.read(request, state => access.visible_booking(state, caller, id, venue))
  request.compute(() => arrangement.arrange(booking.piece, booking.venue, booking.pins))
}

fn show(caller: SignedIn<Text>, request: Request, id: Str, venue: Str) -> ArrangementResponse {
  arranged = find_arrangement(caller, request, id, venue)
  arrangement_json.describe(arranged, file => "/pieces/{id}/files/{venue}-{file.name()}")
}

// Finds the file that `show` gave this address to, and its piece, unless its bytes would now be
// different.
fn find_file(caller: SignedIn<Text>, request: Request, id: Str, name: Str) -> (ConcertFile, Piece) {
  (venue, some(file_name)) = name.cut_last('-') else fail error.not_found()
  container = error.found(Container.all.first_where(each => name.ends_with(".{each.name}")))
  arranged = find_arrangement(caller, request, id, venue)
  file = ConcertFile(arranged, container)
  if file.name() == file_name { return (file, arranged.piece) }
  fail error.new(410, "this isn't the arrangement's current file", code: "arrangement_changed")
}

fn download(caller: SignedIn<Text>, edit out: http.Stream, request: Request, id: Str, name: Str) {
  (file, piece) = find_file(caller, request, id, name)
  head = http.user_file_download(file.container.media_type, file.name(), [])
  :interrupted(failure) = send(file, piece, head, :fixed, request, edit out) else return

  // If an edit has done away with this address, say so, and don't invite a retry.
  _ = find_file(caller, request, id, name)
  fail failure
}

fn download_raw(
  caller: SignedIn<Text>,
  edit out: http.Stream,
  request: Request,
  id: Str,
  venue: Str,
) {
  download_current(caller, edit out, request, id, venue, :raw)
}

fn download_wav(
  caller: SignedIn<Text>,
  edit out: http.Stream,
  request: Request,
  id: Str,
  venue: Str,
) {
  download_current(caller, edit out, request, id, venue, :wav)
}

// Sends the file as it's arranged now, so the bytes at this address change with an edit.
fn download_current(
  caller: SignedIn<Text>,
  edit out: http.Stream,
  request: Request,
  id: Str,
  venue: Str,
  container: Container,
) {
  loop {
    arranged = find_arrangement(caller, request, id, venue)
    file = ConcertFile(arranged, container)
    head = download_name.head(arranged.piece.title, arranged.venue.name, container)
    outcome = send(file, arranged.piece, head, :current, request, edit out)
    :interrupted(failure) = outcome else return

    // Start again if nothing has been sent, and the channels have changed.
    if out.status() != 0 { fail failure }
    latest = find_arrangement(caller, request, id, venue)
    if latest.piece.channels == arranged.piece.channels { fail failure }
  }
}

fn send(
  file: ConcertFile,
  piece: Piece,
  take named: http.Response,
  address: Address,
  request: Request,
  edit out: http.Stream,
) -> Outcome {
  size = file.size()
  version = http.Version { tag: file.fingerprint(), size }
  head = named.header("etag", version.etag()).header("accept-ranges", "bytes")
  match resuming.choose_answer(request, version, address) {
    :full => downloads.send(piece, head, edit out, to => {
      to.set_length(size)
      _ = file.write(Span { from: 0, upto: size }, edit to)
    })
    :partial(from, upto) => downloads.send(piece, head, edit out, to => {
      to.set_range(from, upto, size)
      _ = file.write(Span { from, upto }, edit to)
    })
    :not_modified => {
      out.send(http.ConditionalResult.not_modified.empty_response(version))
      :answered
    }
    :precondition_failed => fail error.new(412, "the file has another tag")
    :unsatisfiable => fail http.range_error(size)
  }
}
