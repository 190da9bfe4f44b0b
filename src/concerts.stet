// The routes that arrange a piece for a venue, and serve its file.
import codec
import error
import json { Json }
import sha256
import server/http { Request, SignedIn }
import server/verbs { Verbs }
import ./access
import ./arrangement { Arrangement }
import ./concert_file { ConcertFile, Container }
import ./direction
import ./downloads { Outcome }
import ./interleave { Span }
import ./piece { Piece }
import ./resuming { Address }
import ./state { database }

pub fn add_routes(edit router: http.Router<Text>) {
  router.read("GET /pieces/:id/venues/:venue", show)
  router.stream("GET /pieces/:id/files/:name", download)
  router.stream("GET /pieces/:id/venues/:venue/file.raw", download_raw)
  router.stream("GET /pieces/:id/venues/:venue/file.wav", download_wav)
}

// Reads the piece, the venue and the pins as they were at one moment.
fn find_arrangement(caller: SignedIn<Text>, request: Request, id: Str, venue: Str) -> Arrangement {
  booking = database.read(request, state => access.visible_booking(state, caller, id, venue))
  request.compute(() => arrangement.arrange(booking.piece, booking.venue, booking.pins))
}

data OutputResponse { output: Int, speaker: Text?, channel: Text?, change: F64?, pinned: Bool }
OutputResponse is Json { writes_null = true }

data FileResponse is Json { path: Text, size: Int }

data ArrangementResponse is Json {
  outputs: List<OutputResponse>,
  total_change: F64,
  raw: FileResponse,
  wav: FileResponse,
}

fn show(caller: SignedIn<Text>, request: Request, id: Str, venue: Str) -> ArrangementResponse {
  arranged = find_arrangement(caller, request, id, venue)
  outputs = List.filled_by(arranged.parts.size, output => {
    part = arranged.parts[output]
    OutputResponse {
      output: output + 1,
      speaker: arranged.venue.outputs[output]?.name,
      channel: part?.name,
      change: part.map(playing => direction.degrees(playing.change)),
      pinned: part?.is_pinned == true,
    }
  })

  total_change = direction.degrees(arranged.parts.sum(part => Int(part?.change else 0)))
  ArrangementResponse {
    outputs,
    total_change,
    raw: describe_file(id, venue, ConcertFile(arranged, :raw)),
    wav: describe_file(id, venue, ConcertFile(arranged, :wav)),
  }
}

fn describe_file(id: Str, venue: Str, file: ConcertFile) -> FileResponse {
  FileResponse { path: "/pieces/{id}/files/{venue}-{file.name()}", size: file.size() }
}

// Finds the file that `describe_file` gave this address to, and its piece, unless its bytes would
// now be different.
fn find_file(caller: SignedIn<Text>, request: Request, id: Str, name: Str) -> (ConcertFile, Piece) {
  (venue, some(file_name)) = name.cut_last('-') else fail error.not_found()
  container = error.found(Container.all.first_where(each => name.ends_with(".{each.name}")))
  arranged = find_arrangement(caller, request, id, venue)
  file = ConcertFile(arranged, container)
  if file.name() == file_name { return (file, arranged.piece) }
  fail error.new(410, "this isn't the arrangement's current file", code: "arrangement_changed")
}

fn download(caller: SignedIn<Text>, edit out: http.Stream, request: Request, id: Str, name: Str) {
  (file, piece) = find_file(caller, request, id, name)
  :interrupted(failure) = send(file, piece, file.name(), :fixed, request, edit out) else return

  // If an edit has done away with this address, say so, and don't invite a retry.
  _ = find_file(caller, request, id, name)
  fail failure
}

fn download_raw(
  caller: SignedIn<Text>,
  edit out: http.Stream,
  request: Request,
  id: Str,
  venue: Str,
) {
  download_current(caller, edit out, request, id, venue, :raw)
}

fn download_wav(
  caller: SignedIn<Text>,
  edit out: http.Stream,
  request: Request,
  id: Str,
  venue: Str,
) {
  download_current(caller, edit out, request, id, venue, :wav)
}

// Sends the file as it's arranged now, so the bytes at this address change with an edit.
fn download_current(
  caller: SignedIn<Text>,
  edit out: http.Stream,
  request: Request,
  id: Str,
  venue: Str,
  container: Container,
) {
  loop {
    arranged = find_arrangement(caller, request, id, venue)
    file = ConcertFile(arranged, container)
    name = download_name(arranged.piece.title, arranged.venue.name, container)
    outcome = send(file, arranged.piece, name, :current, request, edit out)
    :interrupted(failure) = outcome else return

    // Start again if nothing has been sent, and the channels have changed.
    if out.status() != 0 { fail failure }
    latest = find_arrangement(caller, request, id, venue)
    if latest.piece.channels == arranged.piece.channels { fail failure }
  }
}

const max_name_part_bytes = 120
const hash_digits = 6

// The library then replaces slashes and the like, as it does in the name of a single channel.
fn download_name(title: Str, venue: Str, container: Container) -> Text {
  claim result.size + 1 + hash_digits <= 255  // It fits on a disk, even with curl's ending.

  "{title.first_bytes(max_name_part_bytes)} - {venue.first_bytes(max_name_part_bytes)}.{container.name}"
}

// The library gives browsers the full name, and curl a plain one with `_` for most other letters.
// Where it has lost some, a hash of the full name keeps it apart from others.
fn download_head(container: Container, name: Str) -> http.Response {
  usual = http.user_file_download(container.media_type, name, [])
  disposition = usual.get_header("content-disposition") else panic("a download has a name")
  [start, plain, rest] = disposition.split('"').list() else panic("only the plain name is quoted")
  full = rest.cut_last('\'').1?.percent_decode() else panic("the full name comes last")
  if plain == full { return usual }

  // The library's response doesn't let the two names be set apart, so this makes one like it.
  var head = http.bytes(200, container.media_type, [])
  for header in guarding_headers {
    if usual.get_header(header) is some(value) {
      head.set_header(http.HeaderToSet.of(header), value)
    }
  }

  digits = codec.hex(sha256.sha256(full)).first_bytes(hash_digits)
  stem = plain.trim_suffix(".{container.name}")

  // allow(refused): these are the library's escaped names, and were split at their only quotes
  head.header("content-disposition", "{start}\"{stem}-{digits}.{container.name}\"{rest}")
}

const guarding_headers = [
  "cache-control",
  "content-security-policy",
  "referrer-policy",
  "x-content-type-options",
]

fn send(
  file: ConcertFile,
  piece: Piece,
  name: Str,
  address: Address,
  request: Request,
  edit out: http.Stream,
) -> Outcome {
  size = file.size()
  version = http.Version { tag: file.fingerprint(), size }
  head = download_head(file.container, name)
    .header("etag", version.etag())
    .header("accept-ranges", "bytes")
  match resuming.choose_answer(request, version, address) {
    :full => downloads.send(piece, head, edit out, to => {
      to.set_length(size)
      _ = file.write(Span { from: 0, upto: size }, edit to)
    })
    :partial(from, upto) => downloads.send(piece, head, edit out, to => {
      to.set_range(from, upto, size)
      _ = file.write(Span { from, upto }, edit to)
    })
    :not_modified => {
      out.send(http.ConditionalResult.not_modified.empty_response(version))
      :answered
    }
    :precondition_failed => fail error.new(412, "the file has another tag")
    :unsatisfiable => fail http.range_error(size)
  }
}
