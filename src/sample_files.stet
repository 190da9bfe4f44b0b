// Keeps each channel's samples in a file of its own, which never changes once it's written, and
// their checksums in another.
import io
import settings
import tasks
import server/http
import server/jobs { Queue }
import ./body { Sent }
import ./checksum_files
import ./checksums { page_size }
import ./piece { SampleFile }
import ./state { database, Removals }

// How much is assembled at a time, and the most that's read from one channel.
pub const block_size = 1 << 20

pub type Folders { samples: Path, checksums: Path }

pub fn open_folders() -> Folders {
  data = settings.path("DATA") else "data"
  folders = Folders { samples: "{data}/channels", checksums: "{data}/checksums" }
  io.make_folders(folders.samples)
  io.make_folders(folders.checksums)
  folders
}

pub fn path_of(id: Str) -> Path { "{settings.Given<Folders>.get().samples}/{id}" }

pub fn checksums_path(id: Str) -> Path { "{settings.Given<Folders>.get().checksums}/{id}" }

pub fn add_upkeep(edit router: http.Router<Text>) {
  router.background(() => Removals {}.run_calls(database, :one_peer, remove))
}

// The samples go first, so that checksums which are saved meanwhile are seen to be left over.
fn remove(job: jobs.Job<Text>) {
  io.remove(path_of(job.value)) catch e { fail e.error() }
  io.remove(checksums_path(job.value)) catch e { fail e.error() }
}

// Whether every read of this file so far has agreed with `contents`, which may be shorter than
// what was uploaded.
pub spec fn holds(file: SampleFile, contents: [u8]) -> Bool {
  every path_of(id) returned path { id != file.id or io.holds(path.display(), contents) }
}

// A file whose samples can't be had, because it's missing, short or unreadable, or they have
// changed. That's also how it looks just after its channel has been replaced or deleted.
pub data Unreadable { file_id: Text }

// Returns these bytes of the file, unless a page of theirs is `Unreadable`.
pub fn read(file: SampleFile, from: Size, upto: Size) -> List<u8> {
  require from < upto <= file.size
  claim never uses files except [files.read]

  // It never makes up a byte that the file doesn't have.
  claim every contents: List<u8> {
    if succeeds and holds(file, contents) {
      upto <= contents.size and result == contents[from..upto]
    }
  }

  // What it returns is cut from the very pages that passed the check.
  claim if succeeds {
    any checksum_files.check(checked, first, pages) returned _ {
      start = first * page_size
      identical(checked, file)
        and start <= from
        and upto <= start + pages.size
        and result == pages[from - start..upto - start]
    }
  }

  first_page = from / page_size
  start = first_page * page_size
  pages = read_unchecked(file, start, min(upto.round_up(page_size), file.size))
  checksum_files.check(file, first_page, pages)
  copy pages[from - start..upto - start]
}

// This fails with `Unreadable`, unless the trouble is one that passes, such as too many open files.
pub fn read_unchecked(file: SampleFile, from: Size, upto: Size) -> List<u8> {
  require from < upto
  claim never uses files except [files.read]
  claim every contents: List<u8> {
    if succeeds and holds(file, contents) {
      upto <= contents.size and result == contents[from..upto]
    }
  }

  var bytes = List.filled(upto - from, u8(0))
  path = path_of(file.id)
  count = io.open(path).read_at(from, edit bytes) catch e {
    if e.reason is :other {
      // A bad sector and a shortage of memory both give this. The file is only to blame if it fails
      // again, once its folder can be opened.
      _ = tasks.sleep(100ms)
      _ = io.open(settings.Given<Folders>.get().samples) catch outage { fail outage.error() }
      io.open(path).read_at(from, edit bytes) catch again { fail as_unreadable(file, again) }
    } else {
      fail as_unreadable(file, e)
    }
  }

  if count < bytes.size { fail Unreadable { file_id: file.id } }
  bytes
}

fn as_unreadable(file: SampleFile, failure: io.Error) -> Unreadable {
  if failure.reason.is_transient() or failure.reason is :canceled { fail failure.error() }
  if failure.reason is not :missing { Log.line("couldn't read a channel: {failure}") }
  Unreadable { file_id: file.id }
}

// Adds the whole file to a download, a block at a time.
pub fn write(file: SampleFile, edit to: http.BodyWriter) -> Sent {
  claim never uses files except [files.read]
  claim never uses network.io except [Sent.add]
  claim Sent.new.calls.size <= 1
  claim every contents: List<u8> {
    if succeeds and holds(file, contents) {
      file.size <= contents.size and result.bytes == contents[..file.size]
    }
  }

  var sent = Sent()
  for from in 0..file.size by block_size {
    invariant every contents: List<u8> {
      if holds(file, contents) {
        min(from, file.size) <= contents.size and sent.bytes == contents[..min(from, file.size)]
      }
    }

    sent.add(edit to, read(file, from, min(from + block_size, file.size)))
  }

  sent
}
