// Keeps each channel's samples in a file of its own, which never changes once it's written, and
// their checksums in another.
//
// An upload is listed in the store before its file is made, and the file is synced before a piece
// refers to it. So a crash loses nothing that was acknowledged, and leaves no file behind for good.
import codec
import error
import io
import settings
import sha256
import tasks
import server/http
import server/jobs { Queue }
import server/rules
import ./body { Sent }
import ./checksum_files
import ./checksums { page_size, Summer }
import ./piece { SampleFile }
import ./samples { has_file_header, header_mark_size }
import ./state { database, Removals, State, too_late }

pub const upload_time_limit = 8h

// How much is assembled at a time, and the most that's read from one channel.
pub const block_size = 1 << 20

pub type Folders { samples: Path, checksums: Path }

pub fn open_folders() -> Folders {
  data = settings.path("DATA") else "data"
  folders = Folders { samples: "{data}/channels", checksums: "{data}/checksums" }
  io.make_folders(folders.samples)
  io.make_folders(folders.checksums)
  folders
}

pub fn path_of(id: Str) -> Path { "{settings.Given<Folders>.get().samples}/{id}" }

pub fn checksums_path(id: Str) -> Path { "{settings.Given<Folders>.get().checksums}/{id}" }

pub fn add_upkeep(edit router: http.Router<Text>) {
  router.background(() => Removals {}.run_calls(database, :one_peer, remove))
  router.background(() => {
    jobs.when_due(database, s => s.uploads.times(it => it.deadline), State.abandon_upload)
  })
}

// The samples go first, so that checksums which are saved meanwhile are seen to be left over.
fn remove(job: jobs.Job<Text>) {
  io.remove(path_of(job.value)) catch e { fail e.error() }
  io.remove(checksums_path(job.value)) catch e { fail e.error() }
}

// Nearly any bytes would pass for samples, so these are only given away by the request's headers.
fn check_body_is_bare_file(request: http.Request) {
  if request.header("content-range") is not none {
    fail error.bad_request("a channel has to be sent whole", code: "partial_upload")
  }

  coding = request.header("content-encoding") else "identity"
  is_form = request.media_type() is some(media_type) and media_type.starts_with("multipart/")
  if is_form or not coding.equals_no_case_ascii("identity") {
    fail error.new(415, "send the bare samples, not compressed or in a form", code: "not_raw")
  }
}

// Saves the request's body, and passes the file to `keep`, which has to call `State.finish_upload`
// in the change that puts it in a piece. If that doesn't happen, the file is removed.
pub fn receive(
  request: http.Request,
  edit out: http.Stream,
  keep: fn(SampleFile) -> http.Response fails error.Error,
) -> http.Response {
  check_body_is_bare_file(request)
  id = database.change(rules.no_caller(), (state, tx) => {
    new_id = tx.new_id()
    state.uploads.insert(new_id, tx.now + upload_time_limit + 1h)
    new_id
  })

  response = keep(save_body(id, request, edit out)) catch e {
    // Passing a deadline shows as some other failure, such as that the file is gone.
    is_late = tasks.cancel_reason() is :timed_out or not database.state().uploads.has(id)
    abandon(id)

    // The library would make a 503 a 500 or a 504, since the request has listed the upload in the
    // store. But the piece is as it was, so the client may send it again.
    refusal = if is_late { too_late() } else { e }
    if refusal.status != 503 or not e.had_no_effect() { fail e }
    Log.line("an upload got 503: {refusal}")
    http.coded_errors(request, refusal).with_failure(refusal)
  }

  if response.is_repeat { abandon(id) }
  response
}

// If this fails, the upload is abandoned at its deadline.
fn abandon(id: Text) {
  as_cleanup(() => {
    database.change(rules.no_caller(), (state, tx) => state.abandon_upload(edit tx, id))
  }) catch _ {}
}

// This writes straight to the files' own names, so that abandoning the upload removes all of it.
fn save_body(id: Str, request: http.Request, edit out: http.Stream) -> SampleFile {
  // All the samples that it has written have been synced.
  claim if succeeds {
    result.id == id and any path_of(named) returned path {
      named == id and any io.File.sync(synced) returned _ { synced.name == path.display() }
    }
  }

  claim before io.File.add(_, _) { io.File.sync never called }

  var hash = sha256.Sha256.new(), summer = Summer(id), start = List<u8>()
  {
    (file, sums) = (io.open_to_write(path_of(id)), io.open_to_write(checksums_path(id)))
    out.each_chunk(request, chunk => {
      start.extend(chunk.first_items(header_mark_size - start.size))
      if has_file_header(start) {
        fail error.new(
          415,
          "this is an audio file, so send its samples without a header",
          code: "not_raw",
        )
      }

      hash.add(chunk)
      file.add(chunk)
      sums.add(summer.add(chunk))
    })

    sums.add(summer.end_page())
    file.sync()
    sums.sync()
  } catch io.Error(e) {
    fail e.no_effect_error()
  }

  SampleFile { id, size: hash.size(), sha256: codec.hex(hash.digest()) }
}

// Whether every read of this file so far has agreed with `contents`, which may be shorter than
// what was uploaded.
pub spec fn holds(file: SampleFile, contents: [u8]) -> Bool {
  every path_of(id) returned path { id != file.id or io.holds(path.display(), contents) }
}

// A file whose samples can't be had, because it's missing, short or unreadable, or they have
// changed. That's also how it looks just after its channel has been replaced or deleted.
pub data Unreadable { file_id: Text }

// Returns these bytes of the file, unless a page of theirs is `Unreadable`.
pub fn read(file: SampleFile, from: Size, upto: Size) -> List<u8> {
  require from < upto <= file.size
  claim never uses files except [files.read]

  // It never makes up a byte that the file doesn't have.
  claim every contents: List<u8> {
    if succeeds and holds(file, contents) {
      upto <= contents.size and result == contents[from..upto]
    }
  }

  // What it returns is cut from the very pages that passed the check.
  claim if succeeds {
    any checksum_files.check(checked, first, pages) returned _ {
      start = first * page_size
      identical(checked, file)
        and start <= from
        and upto <= start + pages.size
        and result == pages[from - start..upto - start]
    }
  }

  first_page = from / page_size
  start = first_page * page_size
  pages = read_unchecked(file, start, min(upto.round_up(page_size), file.size))
  checksum_files.check(file, first_page, pages)
  copy pages[from - start..upto - start]
}

// This fails with `Unreadable`, unless the trouble is one that passes, such as too many open files.
pub fn read_unchecked(file: SampleFile, from: Size, upto: Size) -> List<u8> {
  require from < upto
  claim never uses files except [files.read]
  claim every contents: List<u8> {
    if succeeds and holds(file, contents) {
      upto <= contents.size and result == contents[from..upto]
    }
  }

  var bytes = List.filled(upto - from, u8(0))
  path = path_of(file.id)
  count = io.open(path).read_at(from, edit bytes) catch e {
    if e.reason is :other {
      // A bad sector and a shortage of memory both give this. The file is only to blame if it fails
      // again, once its folder can be opened.
      _ = tasks.sleep(100ms)
      _ = io.open(settings.Given<Folders>.get().samples) catch outage { fail outage.error() }
      io.open(path).read_at(from, edit bytes) catch again { fail as_unreadable(file, again) }
    } else {
      fail as_unreadable(file, e)
    }
  }

  if count < bytes.size { fail Unreadable { file_id: file.id } }
  bytes
}

fn as_unreadable(file: SampleFile, failure: io.Error) -> Unreadable {
  if failure.reason.is_transient() or failure.reason is :canceled { fail failure.error() }
  if failure.reason is not :missing { Log.line("couldn't read a channel: {failure}") }
  Unreadable { file_id: file.id }
}

// Adds the whole file to a download, a block at a time.
pub fn write(file: SampleFile, edit to: http.BodyWriter) -> Sent {
  claim never uses files except [files.read]
  claim never uses network.io except [Sent.add]
  claim Sent.new.calls.size <= 1
  claim every contents: List<u8> {
    if succeeds and holds(file, contents) {
      file.size <= contents.size and result.bytes == contents[..file.size]
    }
  }

  var sent = Sent()
  for from in 0..file.size by block_size {
    invariant every contents: List<u8> {
      if holds(file, contents) {
        min(from, file.size) <= contents.size and sent.bytes == contents[..min(from, file.size)]
      }
    }

    sent.add(edit to, read(file, from, min(from + block_size, file.size)))
  }

  sent
}
