// The route that uploads a channel, from its first checks to its reply.
//
// An upload is listed in the store before its file is made, and the file is synced before a piece
// refers to it. So a crash loses nothing that was acknowledged, and leaves no file behind for good.
import codec
import error
import io
import sha256
import tasks
import url
import server/http { Request, Response, SignedIn }
import server/jobs
import server/private_rows { Private }
import server/rules
import server/verbs { Verbs }
import ./access
import ./checksums { Summer }
import ./direction { Azimuth, Direction, Elevation }
import ./folders { checksums_path, samples_path }
import ./kind { Kind }
import ./piece { Channel, ChannelName, Piece, SampleFile }
import ./pieces
import ./samples { has_file_header, header_mark_size, max_channel_bytes, Offset }
import ./state { database, State }

const time_limit = 8h

// A request that runs out of time abandons its own upload, so this is for one that a crash cut off.
// The extra hour keeps it from removing the file of an upload that's finishing at its limit.
const abandoned_after = time_limit + 1h

pub fn add_routes(edit router: http.Router<Text>) {
  options = http.Options { max_body: max_channel_bytes, stream_body: true, time_limit }
  router.with(options, group => group.write_stream("PUT /pieces/:id/channels/:name", store_channel))
  router.background(() => {
    jobs.when_due(database, s => s.uploads.times(it => it.deadline), State.abandon_upload)
  })
}

data Placement is http.Query {
  azimuth: Azimuth,
  elevation: Elevation = 0.0,
  offset: Offset,
  kind: Kind = :main,
}

// The library skips a name that it doesn't know, which would leave a misspelled elevation at 0.
fn read_placement(request: Request, query: http.Later<Placement>) -> Placement {
  for parameter in url.parse_query(request.target().cut('?').1 else "") {
    if parameter.name is not "azimuth" | "elevation" | "offset" | "kind" {
      refusal = error.bad_request("an upload takes only azimuth, elevation, offset and kind")
      fail error.with_field(refusal, parameter.name)
    }
  }

  query.read()
}

fn store_channel(
  caller: SignedIn<Text>,
  edit out: http.Stream,
  request: Request,
  id: Str,
  name: Str,
  query: http.Later<Placement>,
) {
  // A channel only joins a piece once its file is saved, and with the placement that was sent.
  claim before Piece.put_channel(_, stored_name, stored) {
    stored_name == name
      and (any http.Later<Placement>.read(_) returned sent {
        stored.offset == sent.offset
          and stored.kind == sent.kind
          and identical(stored.direction, Direction {
            azimuth: sent.azimuth,
            elevation: sent.elevation,
          })
      })
      and any save_body returned saved { saved == stored.file }
  }

  // As the parameter's type, this would give 404.
  error.check(
    ChannelName.of(name) is not none,
    "a channel's name has at most 100 characters",
    code: "bad_name",
  )
  placement = read_placement(request, query)
  response = if is_key_used(caller, request) {
    answer_used_key(caller, request, edit out)
  } else {
    receive(caller, request, edit out, Target { piece_id: id, name, placement })
  }

  out.send(response)
}

// Where an upload's samples are to go.
data Target { piece_id: Str, name: Str, placement: Placement }

// Saves the body and makes it a channel, or else leaves no file.
fn receive(
  caller: SignedIn<Text>,
  request: Request,
  edit out: http.Stream,
  target: Target,
) -> Response {
  // Refuse before the body is read. `add_to_piece` checks again once it has all come.
  database.change(rules.caller(caller), (state, tx) => {
    access.own_piece(state, tx, target.piece_id).check_can_put(target.name)
  })

  check_body_is_bare_file(request)
  file_id = database.change(rules.no_caller(), (state, tx) => {
    new_id = tx.new_id()
    state.uploads.insert(new_id, tx.now + abandoned_after)
    new_id
  })

  add_to_piece(caller, request, target, save_body(file_id, request, edit out)) catch e {
    // Passing a deadline shows as some other failure, such as that the file is gone.
    is_late = has_timed_out() or not database.state().uploads.has(file_id)
    abandon(file_id)
    refusal = if is_late { too_late() } else { e }
    if refusal.status != 503 or not e.had_no_effect() { fail e }
    invite_retry(request, refusal)
  }
}

// Nearly any bytes would pass for samples, so these are only given away by the request's headers.
fn check_body_is_bare_file(request: Request) {
  if request.header("content-range") is not none {
    fail error.bad_request("a channel has to be sent whole", code: "partial_upload")
  }

  coding = request.header("content-encoding") else "identity"
  is_form = request.media_type() is some(media_type) and media_type.starts_with("multipart/")
  if is_form or not coding.equals_no_case_ascii("identity") {
    fail error.new(415, "send the bare samples, not compressed or in a form", code: "not_raw")
  }
}

// This writes straight to the files' own names, so that abandoning the upload removes all of it.
fn save_body(id: Str, request: Request, edit out: http.Stream) -> SampleFile {
  // All the samples that it has written have been synced.
  claim if succeeds {
    result.id == id and any samples_path(named) returned path {
      named == id and any io.File.sync(synced) returned _ { synced.name == path.display() }
    }
  }

  claim before io.File.add(_, _) { io.File.sync never called }

  var hash = sha256.Sha256.new(), summer = Summer(id), start = List<u8>()
  {
    (file, sums) = (io.open_to_write(samples_path(id)), io.open_to_write(checksums_path(id)))
    out.each_chunk(request, chunk => {
      start.extend(chunk.first_items(header_mark_size - start.size))
      if has_file_header(start) {
        fail error.new(
          415,
          "this is an audio file, so send its samples without a header",
          code: "not_raw",
        )
      }

      hash.add(chunk)
      file.add(chunk)
      sums.add(summer.add(chunk))
    })

    sums.add(summer.end_page())
    file.sync()
    sums.sync()
  } catch io.Error(e) {
    fail e.no_effect_error()
  }

  SampleFile { id, size: hash.size(), sha256: codec.hex(hash.digest()) }
}

fn add_to_piece(
  caller: SignedIn<Text>,
  request: Request,
  target: Target,
  file: SampleFile,
) -> Response {
  Target { piece_id, name, placement: Placement { azimuth, elevation, offset, kind } } = target
  response = database.write(with_samples(request, file.sha256), caller, (state, tx) => {
    if not state.finish_upload(file.id) { fail too_late() }
    var piece = access.own_piece(state, tx, piece_id)
    status: u16 = if piece.channels.has(name) { 200 } else { 201 }
    channel = Channel { direction: Direction { azimuth, elevation }, offset, file, kind }
    piece.put_channel(name, channel)
    state.pieces.put(piece_id, Private(tx.user_id, piece))
    http.json_of(status, pieces.describe_channel(piece, name, channel))
  })

  // If another request has used the key meanwhile, that change was skipped, so no piece has the
  // file.
  if response.is_repeat { abandon(file.id) }
  response
}

// If this fails, the upload is abandoned at its deadline.
fn abandon(id: Text) {
  as_cleanup(() => {
    database.change(rules.no_caller(), (state, tx) => state.abandon_upload(edit tx, id))
  }) catch _ {}
}

// `database.write` knows a repeat under an idempotency-key by its method, target and body. It never
// sees a body that's streamed, so an upload's is replaced by the SHA-256 of its samples.
fn with_samples(request: Request, hash: Str) -> Request { request.with_body(hash) }

// The library only tells this to a write, so this tries one that saves nothing. No upload has its
// empty body, so a key that has been used refuses it.
fn is_key_used(caller: SignedIn<Text>, request: Request) -> Bool {
  if request.headers_to_forward(["idempotency-key"]).is_empty() { return false }
  _ = database.write(request.with_body(""), caller, (_, tx) => {
    tx.rollback()
    http.empty(409)  // A request may write again after a refusal that was rolled back.
  }) catch e {
    if e.client_code() == "key_reused" { return true }
    fail e
  }

  false
}

// Returns the first reply under a used key, or fails with `key_reused`. The samples aren't stored,
// so the answer is the same even if the piece or the disk is full by now.
fn answer_used_key(caller: SignedIn<Text>, request: Request, edit out: http.Stream) -> Response {
  var hash = sha256.Sha256.new()
  out.each_chunk(request, chunk => hash.add(chunk)) catch e {
    if not has_timed_out() { fail e }
    return invite_retry(request, too_late())
  }

  // The change only runs if the key has expired meanwhile.
  repeat = with_samples(request, codec.hex(hash.digest()))
  database.write(repeat, caller, (_, _) => fail too_late())
}

fn has_timed_out() -> Bool { tasks.cancel_reason() is :timed_out }

fn too_late() -> error.Error {
  error.with_client_message(
    error.unavailable("an upload passed its deadline"),
    "the upload took too long",
  )
}

// The reply for a 503 that has left the piece as it was, so that the client may send it again. As a
// failure, it would become a 504 if the request has timed out, or a 500 if it has listed an upload.
fn invite_retry(request: Request, refusal: error.Error) -> Response {
  Log.line("an upload got 503: {refusal}")
  http.coded_errors(request, refusal).with_failure(refusal)
}
