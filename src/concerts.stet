// The routes that arrange a piece for a venue, and serve its file.
import error
import json { Json }
import server/http { Request, SignedIn }
import server/verbs { Verbs }
import ./access
import ./arrangement { Arrangement }
import ./concert_file { ConcertFile }
import ./direction
import ./interleave { Span }
import ./state { database }

pub fn add_routes(edit router: http.Router<Text>) {
  router.read("GET /pieces/:id/venues/:venue", show)
  router.stream("GET /pieces/:id/venues/:venue/:name", download)
}

// Reads the piece and the venue as they were at one moment.
fn find_arrangement(caller: SignedIn<Text>, request: Request, id: Str, venue: Str) -> Arrangement {
  (piece, room) = database.read(request, state => {
    (access.visible_piece(state, caller, id), error.found(state.venues.get(venue)).venue)
  })

  request.compute(() => arrangement.arrange(piece, room))
}

data OutputResponse { output: Int, speaker: Text?, channel: Text?, change: F64? }
OutputResponse is Json { writes_null = true }

data FileResponse is Json { path: Text, size: Int }

data ArrangementResponse is Json {
  outputs: List<OutputResponse>,
  total_change: F64,
  raw: FileResponse,
}

fn show(caller: SignedIn<Text>, request: Request, id: Str, venue: Str) -> ArrangementResponse {
  arranged = find_arrangement(caller, request, id, venue)
  outputs = List.filled_by(arranged.parts.size, output => {
    part = arranged.parts[output]
    OutputResponse {
      output: output + 1,
      speaker: arranged.venue.outputs[output]?.name,
      channel: part?.name,
      change: part.map(playing => direction.degrees(playing.change)),
    }
  })

  total_change = direction.degrees(arranged.parts.sum(part => Int(part?.change else 0)))
  file = ConcertFile(arranged)
  raw = FileResponse { path: "/pieces/{id}/venues/{venue}/{file.name()}", size: file.size() }
  ArrangementResponse { outputs, total_change, raw }
}

fn download(
  caller: SignedIn<Text>,
  edit out: http.Stream,
  request: Request,
  id: Str,
  venue: Str,
  name: Str,
) {
  file = file_named(find_arrangement(caller, request, id, venue), name)
  send(file, request, edit out) catch e {
    // A channel also can't be read if it has just been deleted. Say so, and don't invite a retry.
    if e.status == 503 {
      _ = file_named(find_arrangement(caller, request, id, venue), name)
    }

    fail e
  }
}

fn file_named(arranged: Arrangement, name: Str) -> ConcertFile {
  file = ConcertFile(arranged)
  if file.name() == name { return file }
  fail error.new(410, "this isn't the arrangement's current file", code: "arrangement_changed")
}

fn send(file: ConcertFile, request: Request, edit out: http.Stream) {
  size = file.size()
  version = http.Version { tag: file.fingerprint(), size }
  head =
    http.download(file.name(), []).header("etag", version.etag()).header("accept-ranges", "bytes")
  match request.check_preconditions(version) {
    :full => out.send_with(head, to => {
      to.set_length(size)
      file.write(Span { from: 0, upto: size }, block => to.add(block))
    })
    :partial(from, upto) => out.send_with(head, to => {
      to.set_range(from, upto, size)
      file.write(Span { from, upto }, block => to.add(block))
    })
    :not_modified => out.send(http.ConditionalResult.not_modified.empty_response(version))
    :precondition_failed => fail error.new(412, "the file has another tag")
    :unsatisfiable => fail http.range_error(size)
  }
}
