// Decides on ranges, so that a resumed download never joins the parts of two different files.
//
// At an address whose bytes an edit can change, a range has to say which file it's a part of.
// - A bare one, with no `If-Range` or `If-Match`, is refused. That's how wget and curl resume, and
//   sending the whole file wouldn't do: wget would skip as much of it as it has, and keep the rest.
// - One that gives exactly the file's tag is sent.
// - Any other gets the whole file, unless its `If-Match` fails.
import error
import server/http { Request }

// Whether an address always has the same bytes, or those of the current arrangement.
pub type Address = fixed | current

pub fn choose_answer(
  request: Request,
  version: http.Version,
  address: Address,
) -> http.ConditionalResult {
  // The answer is the library's, except that a range may get the whole file at a current address.
  claim if succeeds {
    any Request.check_preconditions(_, checked) returned usual {
      checked == some(version) and (result == usual or (address is :current and result is :full))
    }
  }

  // There, a part of a file only goes to a request that has sent that file's tag.
  claim if succeeds and address is :current and result is :partial(_, _) {
    any Request.header(_, _) returned some(sent) { sent == version.etag() }
  }

  if address is :current {
    refuse_bare_range(
      request,
      "discard the partial download and start again. One begun at the arrangement's path can be resumed",
    )
  }

  answer = request.check_preconditions(version)
  if address is :fixed or answer is not :partial(_, _) | :unsatisfiable { return answer }
  tag = version.etag()
  if request.header("if-range") == tag or request.header("if-match") == tag {
    answer
  } else {
    :full
  }
}

// An edit can change a single channel too. It has no tag, so if this passes, it's sent whole.
pub fn check_single_channel(request: Request) {
  refuse_bare_range(request, "discard the partial download and start again")
}

fn refuse_bare_range(request: Request, advice: error.Sentence) {
  wants_part = request.headers_to_forward(["range"]).any(((_, range)) => range != "bytes=0-")
  if wants_part and request.headers_to_forward(["if-range", "if-match"]).is_empty() {
    fail error.conflict(advice, code: "cannot_resume")
  }
}
