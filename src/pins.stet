// The routes by which technicians pin a piece's channels to their speakers.
import error
import json { Json }
import server/http { Request, Response, SignedIn }
import server/jobs { Queue }
import server/private_rows { Private }
import server/verbs { Verbs }
import ./access
import ./pin { Pin }
import ./refusals
import ./state { database, Unpinnings }

// JSON may take 12 bytes for one character, so 256 pins with the longest names take over 600 KB.
// This has room for those, and for spacing.
const max_body = 2 << 20

pub fn add_routes(edit router: http.Router<Text>) {
  router.read("GET /pieces/:id/venues/:venue/pins", show)
  router.write("DELETE /pieces/:id/venues/:venue/pins", delete)
  router.with(http.Options { max_body }, group => {
    group.write("PUT /pieces/:id/venues/:venue/pins", replace_all)
  })

  router.background(() => {
    Unpinnings {}.run(
      database,
      :one_peer,
      _ => (),
      (state, tx, id, _) => state.remove_pins_of(edit tx, id),
    )
  })
}

data PinList is Json { pins: List<Pin> }

fn show(caller: SignedIn<Text>, request: Request, id: Str, venue: Str) -> PinList {
  database.read(request, state => PinList {
    pins: access.visible_booking(state, caller, id, venue).pins,
  })
}

fn replace_all(
  caller: SignedIn<Text>,
  request: Request,
  id: Str,
  venue: Str,
  body: http.Later<PinList>,
) -> Response {
  // A repeat under an idempotency key skips the change, and mustn't show a hidden piece's pins.
  database.read(request, state => { _ = access.visible_piece(state, caller, id) })

  database.write(request, caller, (state, tx) => {
    booking = access.visible_booking(state, caller, id, venue)
    access.check_owns_venue(state, tx, venue)

    // allow(mass-assignment): the technician chooses both of a pin's names
    wanted = body.read()
    if pin.first_unsound(wanted.pins, booking.piece, booking.venue) is some(at) {
      refusal = error.bad_request(
        "each pin needs its own channel of the piece, and its own speaker, named on one output",
        code: "bad_pin",
      )
      fail refusals.naming_channel(refusal, wanted.pins[at].channel)
    }

    state.pins.put((venue, id), Private(tx.user_id, wanted.pins))
    http.json_of(200, wanted)
  })
}

// This never looks at the piece, so it can't give away a draft.
fn delete(caller: SignedIn<Text>, request: Request, id: Str, venue: Str) -> Response {
  database.write(request, caller, (state, tx) => {
    access.check_owns_venue(state, tx, venue)
    state.pins.remove((venue, id))

    // A change that saves nothing is quicker, which would show whether a hidden piece still had its
    // pins. So always save one, under an id that no piece has.
    tx.allow_when_full()
    state.pins.put((venue, ""), Private(tx.user_id, List<Pin>()))
    state.pins.remove((venue, ""))
    http.empty(204)
  })
}
