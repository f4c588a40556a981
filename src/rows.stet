// Splits a list at its line endings. A row is what lies between two endings, even if it's blank.
//
// That takes two steps. The list is cut at its line feeds into stretches, and each stretch is then
// split at its carriage returns into rows. `parts` is how a proof names the result of `split`.

const byte_order_mark = "\u{feff}"

// Each carriage return ends a row, except that any just before a line feed make one ending with it.
spec fn rows_in(text: [u8]) -> [[u8]] {
  text.line_list().flat_map(stretch => stretch.trim_end_chars("\r").parts('\r'))
}

spec fn without_endings(text: [u8]) -> [u8] { text.filter(byte => byte is not '\r' | '\n') }

pub fn rows_of(list: [u8]) -> List<[u8]> {
  spec text = list.strip_prefix(byte_order_mark) else list
  claim result == rows_in(text)

  // The harm: only the endings are dropped, so all that's written about an animal is in some row.
  claim result.flat_map(row => row) == without_endings(text)

  proof rows_keep_the_rest(text)
  (list.strip_prefix(byte_order_mark) else list).lines()
    .flat_map(stretch => stretch.trim_end_chars("\r").split('\r').list())
}

proof fn rows_keep_the_rest(text: [u8]) {
  decreases text.size
  claim rows_in(text).flat_map(row => row) == without_endings(text)

  if text.size == 0 { return }
  end = text.find_or_end('\n')
  if end == text.size {
    stretch_keeps_the_rest(text)
  } else {
    first = if end > 0 and text[end - 1] == '\r' { text[..end - 1] } else { text[..end] }
    ending = text[first.size..end + 1]
    rest = text[end + 1..]
    stretch_keeps_the_rest(first)
    rows_keep_the_rest(rest)
    prove text == first + ending + rest
    prove without_endings(ending) == []
    prove rows_in(text) == first.trim_end_chars("\r").parts('\r') + rows_in(rest)
  }
}

proof fn stretch_keeps_the_rest(stretch: [u8]) {
  require not stretch.has('\n')
  claim stretch.trim_end_chars("\r").parts('\r').flat_map(row => row) == without_endings(stretch)

  kept = stretch.trim_end_chars("\r")
  split_keeps_the_rest(kept)
  prove without_endings(stretch[kept.size..]) == []
}

proof fn split_keeps_the_rest(stretch: [u8]) {
  require not stretch.has('\n')
  decreases stretch.size
  claim stretch.parts('\r').flat_map(row => row) == without_endings(stretch)

  if stretch.find('\r') is some(at) {
    prove stretch == stretch[..at] + ['\r'] + stretch[at + 1..]
    parts_join(stretch[..at], '\r', stretch[at + 1..])
    split_keeps_the_rest(stretch[at + 1..])
  }
}
