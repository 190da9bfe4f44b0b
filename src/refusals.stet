// The replies to requests that fail. They're the library's, unless they name a channel.
import error
import json
import server/http { Request, Response }

// The name is sent in the reply's `channel`, and isn't logged.
pub fn naming_channel(take refusal: error.Error, name: Str) -> error.Error {
  error.with_attachment(refusal, "channel", copy name.bytes)
}

pub fn respond(request: Request, failure: error.Error) -> Response {
  [("channel", name)] = failure.attachments() else return http.coded_errors(request, failure)
  body = json.object()
    .put("error", failure.client_code())
    .put("message", failure.public_message())
    .put("channel", name.utf8() else panic("a channel's name is text"))
  http.json(failure.status, body.finish())
}
