// Reads a channel's file as it is on the disk. Downloads have to go through checked_reads.stet.
import io
import settings
import tasks
import ./folders { Folders }
import ./piece { SampleFile }

// How much is assembled at a time, and the most that's read from one channel.
pub const block_size = 1 << 20

// Whether every read of this file so far has agreed with `contents`, which may be shorter than
// what was uploaded.
pub spec fn holds(file: SampleFile, contents: [u8]) -> Bool {
  every folders.samples_path(id) returned path {
    id != file.id or io.holds(path.display(), contents)
  }
}

// A file whose samples can't be had, because it's missing, short or unreadable, or they have
// changed. That's also how it looks just after its channel has been replaced or deleted.
pub data Unreadable { file_id: Text }

// This fails with `Unreadable`, unless the trouble is one that passes, such as too many open files.
pub fn read_unchecked(file: SampleFile, from: Size, upto: Size) -> List<u8> {
  require from < upto
  claim never uses files except [files.read]
  claim every contents: List<u8> {
    if succeeds and holds(file, contents) {
      upto <= contents.size and result == contents[from..upto]
    }
  }

  var bytes = List.filled(upto - from, u8(0))
  count = read_with_retry(folders.samples_path(file.id), from, edit bytes) catch io.Error(e) {
    fail as_unreadable(file, e)
  }

  if count < bytes.size { fail Unreadable { file_id: file.id } }
  bytes
}

// A bad sector and a shortage of memory both give `other`. So the file is only to blame for that if
// it fails again a little later, while its folder can be opened.
fn read_with_retry(path: Path, from: Size, edit bytes: [u8]) -> Size {
  {
    return io.open(path).read_at(from, edit bytes)
  } catch e {
    if e.reason is not :other { fail e }
  }

  _ = tasks.sleep(100ms)
  _ = io.open(settings.Given<Folders>.get().samples) catch outage { fail outage.error() }
  io.open(path).read_at(from, edit bytes)
}

fn as_unreadable(file: SampleFile, failure: io.Error) -> Unreadable {
  if failure.reason.is_transient() or failure.reason is :canceled { fail failure.error() }
  if failure.reason is not :missing { Log.line("couldn't read a channel: {failure}") }
  Unreadable { file_id: file.id }
}
