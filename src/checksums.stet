// A checksum for each page of a channel, so that any part of it can be checked without the rest.
//
// A page's entry is its checksum, and then a checksum of that, which tells a damaged entry from a
// damaged page. Both depend on the file and the page's number, so nothing passes in another's
// place.
import xxh

// A wide piece is read only a few pages at a time from each channel, so this has to be small.
// The stored entries depend on this size.
pub const page_size = 4_096

pub const entry_size = 16

// Where the entries for this many bytes of a file end.
pub fn entries_size(file_size: Size) -> Size { file_size.ceil_div(page_size) * entry_size }

fn seed_for(file_id: Str, page: Size) -> u64 { xxh.xxh64(file_id, u64(page)) }

fn seal_of(sum: u64, seed: u64) -> u64 { xxh.xxh64(sum.le_bytes(), seed) }

// Makes a file's entries from its bytes, however those are split.
pub type Summer { file_id: Text, page: Size = 0, pending: List<u8> = [] }

pub fn Summer.new(file_id: Str) -> Summer { Summer { file_id } }

// Returns the entries of the pages that this chunk completes.
pub fn Summer.add(edit self, chunk: [u8]) -> List<u8> {
  var entries = List<u8>(), rest = chunk
  while @pending.size + rest.size >= page_size {
    missing = page_size - @pending.size
    @pending.extend(rest[..missing])
    rest = rest[missing..]
    entries.append(@end_page())
  }

  @pending.extend(rest)
  entries
}

// Returns the entry of the last page, if that's a short one.
pub fn Summer.end_page(edit self) -> List<u8> {
  if @pending.is_empty() { return [] }
  seed = seed_for(@file_id, @page)
  sum = xxh.xxh64(@pending, seed)
  @pending.clear()
  @page += 1
  concat([sum.le_bytes(), seal_of(sum, seed).le_bytes()])
}

// Returns none if this entry is missing or damaged. `entries` begins with that of `first_page`.
fn sum_in(entries: [u8], file_id: Str, first_page: Size, index: Size) -> u64? {
  (sum, seal) = (try entries.le64(index * entry_size), try entries.le64(index * entry_size + 8))
  if seal == seal_of(sum, seed_for(file_id, first_page + index)) { sum } else { none }
}

// Whether there's a sound entry for each page in `size` bytes from this page on.
pub fn has_sums(file_id: Str, first_page: Size, size: Size, entries: [u8]) -> Bool {
  for index in 0..size.ceil_div(page_size) {
    if sum_in(entries, file_id, first_page, index) is none { return false }
  }

  true
}

// `unknown` means that an entry is missing or damaged, which says nothing about its page.
pub type Verdict = intact | damaged | unknown

// Compares some pages of a file with their entries.
pub fn judge(file_id: Str, first_page: Size, pages: [u8], entries: [u8]) -> Verdict {
  for index in 0..pages.size.ceil_div(page_size) {
    sum = sum_in(entries, file_id, first_page, index) else return :unknown
    page = pages[index * page_size..min((index + 1) * page_size, pages.size)]
    if sum != xxh.xxh64(page, seed_for(file_id, first_page + index)) { return :damaged }
  }

  :intact
}
