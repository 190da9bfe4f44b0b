// The replies to requests that fail. They're the library's, unless they name a channel.
import error
import json
import server/http { Request, Response }

// The name is sent in the reply's `channel`, and isn't logged.
pub fn naming_channel(take refusal: error.Error, name: Str) -> error.Error {
  error.with_attachment(refusal, "channel", copy name.bytes)
}

pub fn respond(request: Request, failure: error.Error) -> Response {
  [("channel", bytes)] = failure.attachments() else return http.coded_errors(request, failure)
  name = bytes.utf8() else panic("a channel's name is text")
  reply_naming_channel(failure.status, failure.client_code(), failure.public_message(), name)
}

pub fn reply_naming_channel(status: u16, code: Str, message: Str, name: Str) -> Response {
  body = json.object().put("error", code).put("message", message).put("channel", name)
  http.json(status, body.finish())
}
