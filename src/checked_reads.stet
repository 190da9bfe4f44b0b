// Reads a channel's samples for a download, and lets none through that fail their checksums.
import server/http
import ./body { Sent }
import ./checksum_files
import ./checksums { page_size }
import ./piece { SampleFile }
import ./sample_files { block_size, holds, read_unchecked }

// Returns these bytes of the file, unless a page of theirs is `Unreadable`.
pub fn read(file: SampleFile, from: Size, upto: Size) -> List<u8> {
  require from < upto <= file.size
  claim never uses files except [files.read]

  // It never makes up a byte that the file doesn't have.
  claim every contents: List<u8> {
    if succeeds and holds(file, contents) {
      upto <= contents.size and result == contents[from..upto]
    }
  }

  // What it returns is cut from the very pages that passed the check.
  claim if succeeds {
    any checksum_files.check(checked, first, pages) returned _ {
      start = first * page_size
      identical(checked, file)
        and start <= from
        and upto <= start + pages.size
        and result == pages[from - start..upto - start]
    }
  }

  first_page = from / page_size
  start = first_page * page_size
  pages = read_unchecked(file, start, min(upto.round_up(page_size), file.size))
  checksum_files.check(file, first_page, pages)
  copy pages[from - start..upto - start]
}

// Adds the whole file to a download, a block at a time.
pub fn write(file: SampleFile, edit to: http.BodyWriter) -> Sent {
  claim never uses files except [files.read]
  claim never uses network.io except [Sent.add]
  claim Sent.new.calls.size <= 1
  claim every contents: List<u8> {
    if succeeds and holds(file, contents) {
      file.size <= contents.size and result.bytes == contents[..file.size]
    }
  }

  var sent = Sent()
  for from in 0..file.size by block_size {
    invariant every contents: List<u8> {
      if holds(file, contents) {
        min(from, file.size) <= contents.size and sent.bytes == contents[..min(from, file.size)]
      }
    }

    sent.add(edit to, read(file, from, min(from + block_size, file.size)))
  }

  sent
}
