// Keeps a resumed download from joining the parts of two different files.
import error
import server/http { Request }

// For an address whose bytes an edit can change. wget and curl resume by a `Range` alone, which
// doesn't say what they have the start of. Sending the whole file wouldn't do, since wget would
// skip as much of it as it has, and keep the rest.
pub fn refuse_bare_range(request: Request, advice: error.Sentence) {
  wants_part = request.headers_to_forward(["range"]).any(((_, range)) => range != "bytes=0-")
  if wants_part and request.headers_to_forward(["if-range", "if-match"]).is_empty() {
    fail error.conflict(advice, code: "cannot_resume")
  }
}
