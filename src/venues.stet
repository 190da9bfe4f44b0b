// The routes by which technicians register their venues.
import error
import json { Json }
import server/http { Created, Reply, Request, Response, SignedIn }
import server/verbs { Verbs }
import ./access
import ./listing { Entry, Listing, Wanted }
import ./state { database, VenueRow }
import ./venue { Outputs, Venue }

// JSON may take 12 bytes for one character, so 1,024 speakers with the longest names take 1.3 MB.
// This has room for those, and for spacing.
const max_body = 2 << 20

pub fn add_routes(edit router: http.Router<Text>) {
  router.read("GET /venues", list)
  router.read("GET /venues/:id", show)
  router.write("DELETE /venues/:id", delete)
  router.with(http.Options { max_body }, group => {
    group.write("POST /venues", create)
    group.write("PUT /venues/:id", rewire)
  })
}

data VenueResponse is Json { id: Text, name: Text, outputs: Outputs }

fn describe(id: Str, venue: Venue) -> VenueResponse {
  VenueResponse { id, name: venue.name, outputs: venue.outputs }
}

fn create(caller: SignedIn<Text>, request: Request, venue: Venue) -> Response {
  database.write(request, caller, (state, tx) => {
    id = tx.new_id()
    state.venues.insert(id, VenueRow { technician: tx.user_id, venue })
    Created(describe(id, venue)).respond()
  })
}

fn list(_: SignedIn<Text>, request: Request, wanted: Wanted) -> Listing {
  database.read(request, state => {
    rows = state.venues.all()
    page = rows.page(wanted.from, wanted.limit, (id, row) => Entry { id, name: row.venue.name })
    Listing { items: page.items, next: page.next }
  })
}

fn show(_: SignedIn<Text>, request: Request, id: Str) -> VenueResponse {
  database.read(request, state => describe(id, error.found(state.venues.get(id)).venue))
}

fn rewire(caller: SignedIn<Text>, request: Request, id: Str, venue: Venue) -> Response {
  database.write(request, caller, (state, tx) => {
    access.check_owns_venue(state, tx, id)
    state.venues.put(id, VenueRow { technician: tx.user_id, venue })
    http.json_of(200, describe(id, venue))
  })
}

fn delete(caller: SignedIn<Text>, request: Request, id: Str) -> Response {
  database.write(request, caller, (state, tx) => {
    access.check_owns_venue(state, tx, id)
    state.venues.remove(id)
    http.empty(204)
  })
}
