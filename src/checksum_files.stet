// Checks a channel's pages against its file of checksums, and makes that file again if need be.
//
// A channel may have been stored before there were checksums, or they may be lost or damaged. One
// task then reads it through, and trusts it only if it has the SHA-256 that it was uploaded with.
// That task goes on if the download hangs up, and no other download has to read it again.
import codec
import error
import file_details
import io
import sha256
import tasks
import server/http
import server/mailbox
import ./checksums { entries_size, entry_size, page_size, Summer }
import ./folders { checksums_path, samples_path }
import ./piece { SampleFile }
import ./sample_files { Unreadable, block_size, read_unchecked }

// `size` bytes of a file, from the start of a page.
pub data Pages { file: SampleFile, first: Size, size: Size }

// Carries the result of `find_entries`, or its failure, back from the task that ran it.
pub type Answer = entries(List<u8>) | unreadable(Unreadable) | failed(error.Error)

pub locked port Rebuilder = mailbox.Mailbox<Pages, Answer>

pub fn add_upkeep(edit router: http.Router<Text>) {
  router.background(() => {
    // The entries that couldn't be saved, so that a full disk doesn't stop a concert.
    var unsaved = Map<Text, List<u8>>()
    while mailbox.receive(Rebuilder) is some((ticket, pages)) {
      answer = Answer.entries(find_entries(pages, edit unsaved)) catch e {
        match e {
          Unreadable(file) => :unreadable(file)
          error.Error(failure) => :failed(failure)
        }
      }

      Rebuilder.reply(ticket, answer)
    }
  })
}

// Fails with `Unreadable` unless these pages of the file are as they were uploaded.
pub fn check(file: SampleFile, first_page: Size, bytes: [u8]) {
  // Pages never pass for want of checksums.
  claim if succeeds {
    any checksums.judge(id, first, judged, _) returned :intact {
      id == file.id and first == first_page and judged == bytes
    }
  }

  pages = Pages { file, first: first_page, size: bytes.size }
  var verdict = checksums.judge(file.id, first_page, bytes, read_entries(pages))
  if verdict is :unknown {
    verdict = checksums.judge(file.id, first_page, bytes, rebuild(pages))
  }

  if verdict is not :intact { fail Unreadable { file_id: file.id } }
}

fn rebuild(pages: Pages) -> List<u8> {
  match mailbox.call(Rebuilder, pages, is_read_only: true) {
    :entries(entries) => entries
    :unreadable(file) => fail file
    :failed(failure) => fail failure
  }
}

fn read_entries(pages: Pages) -> List<u8> {
  read_some(pages.file, pages.first * entry_size, entries_size(pages.size))
}

// Returns as many of these bytes as the file of checksums has.
fn read_some(file: SampleFile, from: Size, size: Size) -> List<u8> {
  var bytes = List.filled(size, u8(0))
  count = io.open(checksums_path(file.id)).read_at(from, edit bytes) catch e {
    if e.reason is :missing { 0 } else { fail e.error() }
  }

  bytes.truncate(count)
  bytes
}

fn find_entries(pages: Pages, edit unsaved: Map<Text, List<u8>>) -> List<u8> {
  file = pages.file
  if unsaved.get(file.id) is some(entries) { return pages.entries_in(entries) }

  // They may have been made for an earlier caller, while this one waited.
  stored = read_entries(pages)
  if checksums.has_sums(file.id, pages.first, pages.size, stored) { return stored }

  // Damage that's found this way could be anywhere. It's noted after where the entries go, and
  // stands until the file changes, as when it's restored from a backup.
  (note, note_at) = (damage_note(file), entries_size(file.size))
  if read_some(file, note_at, note.size) == note.bytes { fail Unreadable { file_id: file.id } }
  entries = read_through(file) else {
    _ = try_save(file, note_at, note)
    fail Unreadable { file_id: file.id }
  }

  if not try_save(file, 0, entries) { unsaved[file.id] = entries }
  pages.entries_in(entries)
}

fn Pages.entries_in(self, all: [u8]) -> List<u8> {
  copy all[@first * entry_size..entries_size(@first * page_size + @size)]
}

fn damage_note(file: SampleFile) -> Text {
  found = file_details.metadata(samples_path(file.id), follow: true) catch e { fail e.error() }
  details = found else fail Unreadable { file_id: file.id }
  "damaged as of {details.changed}\n"
}

// Returns all of the file's entries, or none if it isn't what was uploaded.
fn read_through(file: SampleFile) -> List<u8>? {
  _ = read_unchecked(file, file.size - 1, file.size)  // so that a shortened file fails at once
  var hash = sha256.Sha256.new(), summer = Summer(file.id), entries = List<u8>()
  for from in 0..file.size by block_size {
    if not tasks.yield_now() { fail error.unavailable("the server is stopping") }
    block = read_unchecked(file, from, min(from + block_size, file.size))
    hash.add(block)
    entries.append(summer.add(block))
  }

  if codec.hex(hash.digest()) == file.sha256 { entries + summer.end_page() } else { none }
}

// This can write in place, since an entry that a crash leaves torn is only made again.
fn try_save(file: SampleFile, at: Size, bytes: [u8]) -> Bool {
  path = checksums_path(file.id)
  {
    sums = io.open_to_write(path)
    sums.write_at(at, bytes)
    sums.sync()

    // The channel may have been deleted while it was being read.
    if not io.exists(samples_path(file.id)) { io.remove(path) }
  } catch e {
    Log.line("couldn't save a channel's checksums: {e}")
    return false
  }

  true
}
