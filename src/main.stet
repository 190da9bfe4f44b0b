// Stores the separate channels of concert pieces, and serves each piece as one interleaved file for
// a venue's loudspeakers. NOTES.md lists the rules, and README.md says how each is checked.

import cores
import settings
import system
import server/account
import server/auth
import server/config
import server/http
import server/mailbox
import server/members
import server/private_rows
import server/saved_state
import ./access
import ./accounts
import ./channels
import ./checked_reads
import ./checksum_files { Rebuilder }
import ./concerts
import ./folders
import ./join_code { JoinCode }
import ./missing_files
import ./pieces
import ./pins
import ./proofs/privacy
import ./refusals
import ./removals
import ./sample_files
import ./state { database }
import ./uploads
import ./venues

// Only these functions can look inside a stored piece or its pins. The first three claim whom they
// do that for.
claim never uses private_rows.read_as except [
  access.read_piece,
  access.own_piece,
  access.visible_booking,
  state.State.add_to_change,
  state.State.rules,
]

claim never uses private_rows.Private.read_for_index except [state.PieceIndexes.add_keys]

// No route reads a channel's samples except through the check for damage.
claim never uses sample_files.read_unchecked except [
  checked_reads.read,
  checksum_files.read_through,
]

// Nobody becomes a member except by the route that checks the join code.
claim never uses account.sign_up_with_rules except [accounts.join]
claim never uses members.add_account

fn add_routes(edit router: http.Router<Text>) {
  accounts.add_routes(edit router)
  pieces.add_routes(edit router)
  channels.add_routes(edit router)
  uploads.add_routes(edit router)
  venues.add_routes(edit router)
  pins.add_routes(edit router)
  concerts.add_routes(edit router)
  removals.add_upkeep(edit router)
  checksum_files.add_upkeep(edit router)
  missing_files.add_upkeep(edit router)
  router.health("/healthz", () => true)
}

fn sign_in(request: http.SignInRequest) -> auth.SignIn<Text> {
  members.identify_caller(request, database.members())
}

// HOSTS lists the names that the server answers to, and DATA is the folder for its data. If
// JOIN_CODE is set, new members have to give it.
fn main() {
  system.private_file_modes()  // so that this machine's other users can't read what it saves
  host = settings.host("HOST") else "127.0.0.1"
  port = settings.port("PORT") else 8080
  join_code = JoinCode.from_settings()

  http_config = http.Config {
    max_body: 65_536,
    // A download holds a block, the excerpts that it's made from, and the copy that's being sent.
    // The widest pieces take twice this, which the library's share for long calls leaves room for.
    expected_memory_per_long_call: 3 * sample_files.block_size,
    calls_per_tenant: 300,  // enough to upload every channel of a piece at once
    logged_params: ["id"],  // The log shows each write's :id, so it mustn't be a secret.
  }

  // Check the settings first, since opening the data may upgrade it, and that can't be undone.
  http_config.validate(host)
  with saved_state.Store = database.open() {
    with settings.Given = settings.give(folders.create()),
        settings.Given = settings.give(join_code),
        Rebuilder = mailbox.new() {
      // Up to four cores serve requests. They share what's provided above, and each has its own
      // copy of anything that's created inside this call.
      cores.each(config.core_count(port), _ => {
        http.serve(
          host,
          port,
          http_config,
          sign_in,
          refusals.respond,
          add_routes,
          store: database.upkeep(),
        )
      })
    }
  }
}
