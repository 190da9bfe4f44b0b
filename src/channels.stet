// The routes for a piece's channels, each of which is one file of raw samples.
import error
import url
import server/http { Request, SignedIn }
import server/private_rows { Private }
import server/rules
import server/verbs { Verbs }
import ./access
import ./direction { Azimuth, Direction, Elevation }
import ./downloads
import ./kind { Kind }
import ./piece { Channel, ChannelName, Piece }
import ./pieces
import ./resuming
import ./sample_files { upload_time_limit }
import ./samples { max_channel_bytes, Offset }
import ./state { database }
import ./upload_keys

pub fn add_routes(edit router: http.Router<Text>) {
  router.stream("GET /pieces/:id/channels/:name", download)
  router.write("DELETE /pieces/:id/channels/:name", delete)
  uploads = http.Options {
    max_body: max_channel_bytes,
    stream_body: true,
    time_limit: upload_time_limit,
  }

  router.with(uploads, group => group.write_stream("PUT /pieces/:id/channels/:name", store_channel))
}

data Placement is http.Query {
  azimuth: Azimuth,
  elevation: Elevation = 0.0,
  offset: Offset,
  kind: Kind = :main,
}

// The library skips a name that it doesn't know, which would leave a misspelled elevation at 0.
fn read_placement(request: Request, query: http.Later<Placement>) -> Placement {
  for parameter in url.parse_query(request.target().cut('?').1 else "") {
    if parameter.name is not "azimuth" | "elevation" | "offset" | "kind" {
      refusal = error.bad_request("an upload takes only azimuth, elevation, offset and kind")
      fail error.with_field(refusal, parameter.name)
    }
  }

  query.read()
}

fn store_channel(
  caller: SignedIn<Text>,
  edit out: http.Stream,
  request: Request,
  id: Str,
  name: Str,
  query: http.Later<Placement>,
) {
  // A channel only joins a piece once its file is saved, and with the placement that was sent.
  claim before Piece.put_channel(_, stored_name, stored) {
    stored_name == name
      and (any http.Later<Placement>.read(_) returned sent {
        stored.offset == sent.offset
          and stored.kind == sent.kind
          and identical(stored.direction, Direction {
            azimuth: sent.azimuth,
            elevation: sent.elevation,
          })
      })
      and any sample_files.save_body returned saved { saved == stored.file }
  }

  // As the parameter's type, this would give 404.
  error.check(
    ChannelName.of(name) is not none,
    "a channel's name has at most 100 characters",
    code: "bad_name",
  )
  Placement { azimuth, elevation, offset, kind } = read_placement(request, query)
  if upload_keys.is_used(caller, request) {
    reply = upload_keys.answer_used(caller, request, edit out)
    return out.send(reply)
  }

  // Refuse before the body is read, and check again once it has all come.
  database.change(
    rules.caller(caller),
    (state, tx) => access.own_piece(state, tx, id).check_can_put(name),
  )
  response = sample_files.receive(request, edit out, file => {
    // Another request may have used the key meanwhile, and then this change is skipped.
    database.write(request.with_body(file.sha256), caller, (state, tx) => {
      state.finish_upload(file.id)
      var piece = access.own_piece(state, tx, id)
      status: u16 = if piece.channels.has(name) { 200 } else { 201 }
      channel = Channel { direction: Direction { azimuth, elevation }, offset, file, kind }
      piece.put_channel(name, channel)
      state.pieces.put(id, Private(tx.user_id, piece))
      http.json_of(status, pieces.describe_channel(piece, name, channel))
    })
  })

  out.send(response)
}

// This serves no ranges, since the channel could be replaced between two of them.
fn download(caller: SignedIn<Text>, edit out: http.Stream, request: Request, id: Str, name: Str) {
  piece = database.read(request, state => access.visible_piece(state, caller, id))
  file = error.found(piece.channels.get(name)).file
  resuming.refuse_bare_range(request, "discard the partial download and start again")
  outcome = downloads.send(piece, http.download("{name}.raw", []), edit out, to => {
    to.set_length(file.size)
    _ = sample_files.write(file, edit to)
  })

  if outcome is :interrupted(failure) { fail failure }
}

fn delete(caller: SignedIn<Text>, request: Request, id: Str, name: Str) -> http.Response {
  database.write(request, caller, (state, tx) => {
    var piece = access.own_piece(state, tx, id)
    tx.allow_when_full()  // The store only sees an edit, but this frees a file.
    piece.remove_channel(name)
    state.pieces.put(id, Private(tx.user_id, piece))
    http.empty(204)
  })
}
