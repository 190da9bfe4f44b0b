// The routes that arrange a piece for a venue.
import error
import json { Json }
import server/http { Request, SignedIn }
import server/verbs { Verbs }
import ./access
import ./arrangement { Arrangement }
import ./direction
import ./state { database }

pub fn add_routes(edit router: http.Router<Text>) {
  router.read("GET /pieces/:id/venues/:venue", show)
}

// Reads the piece and the venue as they were at one moment.
fn find_arrangement(caller: SignedIn<Text>, request: Request, id: Str, venue: Str) -> Arrangement {
  (piece, room) = database.read(request, state => {
    (access.visible_piece(state, caller, id), error.found(state.venues.get(venue)).venue)
  })

  request.compute(() => arrangement.arrange(piece, room))
}

data OutputResponse { output: Int, speaker: Text?, channel: Text?, change: F64? }
OutputResponse is Json { writes_null = true }

data ArrangementResponse is Json { outputs: List<OutputResponse>, total_change: F64 }

fn show(caller: SignedIn<Text>, request: Request, id: Str, venue: Str) -> ArrangementResponse {
  arranged = find_arrangement(caller, request, id, venue)
  outputs = List.filled_by(arranged.parts.size, output => {
    part = arranged.parts[output]
    OutputResponse {
      output: output + 1,
      speaker: arranged.venue.outputs[output]?.name,
      channel: part?.name,
      change: part.map(playing => direction.degrees(playing.change)),
    }
  })

  total_change = direction.degrees(arranged.parts.sum(part => Int(part?.change else 0)))
  ArrangementResponse { outputs, total_change }
}
