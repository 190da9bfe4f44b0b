import ./helpers { noise }

fn entries_of(file_id: Str, bytes: [u8], chunk_size: Size) -> List<u8> {
  var summer = Summer(file_id), entries = List<u8>()
  for chunk in bytes.chunks(chunk_size) { entries.append(summer.add(chunk)) }
  entries + summer.end_page()
}

test "a file's entries fit each run of its pages, however it arrived" {
  bytes = noise(1, each(1, page_size - 1, page_size, page_size + 1, 3 * page_size + 5))
  entries = entries_of("a", bytes, each(1, 1_000, page_size, 100_000))
  expect entries.size == entries_size(bytes.size)
  for page in 0..bytes.size.ceil_div(page_size) {
    expect judge("a", page, bytes[page * page_size..], entries[page * entry_size..]) == :intact
  }
}

test "a change to any byte is blamed on the page or on the entry, whichever has it" {
  var bytes = noise(1, page_size + 5), entries = entries_of("a", noise(1, page_size + 5), 100)
  for at in 0..bytes.size {
    bytes[at] ^= 1
    expect judge("a", 0, bytes, entries) == :damaged
    bytes[at] ^= 1
  }

  for at in 0..entries.size {
    expect judge("a", 0, bytes, entries[..at]) == :unknown
    entries[at] ^= 1
    expect judge("a", 0, bytes, entries) == :unknown
    entries[at] ^= 1
  }
}

test "a page doesn't pass elsewhere, even with its own entry, and zeros don't vouch for silence" {
  page = noise(1, page_size)
  entry = entries_of("a", page, page_size)
  expect judge("b", 0, page, entry) == :unknown and judge("a", 1, page, entry) == :unknown
  expect judge("a", 0, List.filled(page_size, u8(0)), List.filled(entry_size, u8(0))) == :unknown
}
