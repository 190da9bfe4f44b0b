// Names a download of the current file for its piece and its venue.
//
// The library cleans the name that it's given, as it does a single channel's, and makes two of it:
// a full one for browsers, and a plain one for curl, with `_` for most other letters. Where the
// plain one has lost some, it's marked with a hash of the full one, to keep it apart from others.
import codec
import sha256
import server/http { Response }
import ./concert_file { Container }

const max_part_bytes = 120
const mark_digits = 6

// The response to send the file with. It has no body yet.
pub fn head(title: Str, venue: Str, container: Container) -> Response {
  usual = http.user_file_download(container.media_type, wanted_name(title, venue, container), [])
  var disposition = Disposition.of(usual)
  full = disposition.full_name()
  if disposition.plain_name == full { return usual }

  dot = disposition.plain_name.find_last('.') else panic("a name has an ending")
  disposition.plain_name.insert(dot, mark_for(full))
  disposition.put_on(usual, container)
}

fn wanted_name(title: Str, venue: Str, container: Container) -> Text {
  claim result.size + 1 + mark_digits <= 255  // It fits on a disk, even with a mark.

  "{title.first_bytes(max_part_bytes)} - {venue.first_bytes(max_part_bytes)}.{container.name}"
}

fn mark_for(full_name: Str) -> Text {
  "-" + codec.hex(sha256.sha256(full_name)).first_bytes(mark_digits)
}

// The library only tells its two names in the content-disposition header, as in
// `attachment; filename="_.wav"; filename*=UTF-8''%C3%9F.wav`. This is that, split at its quotes.
data Disposition { before: Text, plain_name: Text, after: Text }

fn Disposition.of(response: Response) -> Disposition {
  header = response.get_header("content-disposition") else panic("a download has a name")
  [before, plain_name, after] = header.split('"').list() else panic("only the plain name is quoted")
  Disposition { before, plain_name, after }
}

fn Disposition.full_name(self) -> Text {
  @after.cut_last('\'').1?.percent_decode() else panic("the full name comes last")
}

const guarding_headers = [
  "cache-control",
  "content-security-policy",
  "referrer-policy",
  "x-content-type-options",
]

// The library's response doesn't let the two names be set apart, so this makes one like it.
fn Disposition.put_on(self, usual: Response, container: Container) -> Response {
  var response = http.bytes(200, container.media_type, [])
  for header in guarding_headers {
    if usual.get_header(header) is some(value) {
      response.set_header(http.HeaderToSet.of(header), value)
    }
  }

  // allow(refused): these are the library's escaped names, and were split at their only quotes
  response.header("content-disposition", "{@before}\"{@plain_name}\"{@after}")
}
