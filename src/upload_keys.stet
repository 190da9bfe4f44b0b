// Has an upload heed its idempotency-key, as every other edit does.
//
// `database.write` knows a repeat by its method, target and body. It never sees a body that's
// streamed, so an upload's is replaced by the SHA-256 of its samples.
import codec
import sha256
import tasks
import server/http { Request, Response, SignedIn }
import ./state { database, too_late }

// The library only tells this to a write, so this tries one that saves nothing. No upload has its
// empty body, so a key that has been used refuses it.
pub fn is_used(caller: SignedIn<Text>, request: Request) -> Bool {
  if request.headers_to_forward(["idempotency-key"]).is_empty() { return false }
  _ = database.write(request.with_body(""), caller, (_, tx) => {
    tx.rollback()
    http.empty(409)  // A request may write again after a refusal that was rolled back.
  }) catch e {
    if e.client_code() == "key_reused" { return true }
    fail e
  }

  false
}

// Returns the first reply under a used key, or fails with `key_reused`. The samples aren't stored,
// so the answer is the same even if the piece or the disk is full by now.
pub fn answer_used(caller: SignedIn<Text>, request: Request, edit out: http.Stream) -> Response {
  var hash = sha256.Sha256.new()
  out.each_chunk(request, chunk => hash.add(chunk)) catch e {
    if tasks.cancel_reason() is not :timed_out { fail e }
    return http.coded_errors(request, too_late())  // The library would make a failure a 504.
  }

  // The change only runs if the key has expired meanwhile.
  database.write(request.with_body(codec.hex(hash.digest())), caller, (_, _) => fail too_late())
}
