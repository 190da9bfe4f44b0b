// The routes by which technicians register their venues.
import json { Json }
import server/http { Created, Reply, Request, Response, SignedIn }
import server/verbs { Verbs }
import ./state { database, VenueRow }
import ./venue { Outputs, Venue }

pub fn add_routes(edit router: http.Router<Text>) {
  router.with(http.Options { max_body: 2 << 20 }, group => { group.write("POST /venues", create) })
}

data VenueResponse is Json { id: Text, name: Text, outputs: Outputs }

fn describe(id: Str, venue: Venue) -> VenueResponse {
  VenueResponse { id, name: venue.name, outputs: venue.outputs }
}

fn create(caller: SignedIn<Text>, request: Request, venue: Venue) -> Response {
  database.write(request, caller, (state, tx) => {
    id = tx.new_id()
    state.venues.insert(id, VenueRow { technician: tx.user_id, venue })
    Created(describe(id, venue)).respond()
  })
}
