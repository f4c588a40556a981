// Reads a list of animals. Each line has a chip number, and optionally a comma and a label.
import ./chip { Chip }
import ./spacing { is_space, trim_spaces }

// A line that isn't blank. It's kept as bytes, so that it can be saved just as it was written.
pub data Line { number: Int, written: List<u8> }

const byte_order_mark = "\u{feff}"

pub fn parse(list: [u8]) -> List<Line> {
  spec rows = rows_of(list)

  // Each line is the row that its number says, and they're in order, so none is there twice.
  claim every line in result {
    1 <= line.number <= rows.size
      and line.written == rows[line.number - 1]
      and not is_blank(line.written)
  }

  claim every at in 1..result.size { result[at - 1].number < result[at].number }

  // The harm: no animal is left out.
  claim every index, row in rows {
    is_blank(row) or any line in result { line.number == index + 1 }
  }

  // Nor is one hidden in another's line.
  claim every line in result { not line.written.has('\r') and not line.written.has('\n') }

  var lines = List<Line>()
  for index, written in rows_of(list) {
    if not is_blank(written) { lines.push(Line { number: index + 1, written }) }
  }

  lines
}

// Each carriage return ends a row, except that any just before a line feed make one ending with it.
spec fn rows_in(text: [u8]) -> [[u8]] {
  text.line_list().flat_map(stretch => stretch.trim_end_chars("\r").parts('\r'))
}

spec fn without_endings(text: [u8]) -> [u8] { text.filter(byte => byte is not '\r' | '\n') }

fn rows_of(list: [u8]) -> List<[u8]> {
  spec text = list.strip_prefix(byte_order_mark) else list
  claim result == rows_in(text)

  // The harm: only the endings are dropped, so all that's written about an animal is in some row.
  claim result.flat_map(row => row) == without_endings(text)

  proof rows_keep_the_rest(text)
  (list.strip_prefix(byte_order_mark) else list).lines()
    .flat_map(stretch => stretch.trim_end_chars("\r").split('\r').list())
}

proof fn rows_keep_the_rest(text: [u8]) {
  decreases text.size
  claim rows_in(text).flat_map(row => row) == without_endings(text)

  if text.size == 0 { return }
  end = text.find_or_end('\n')
  if end == text.size {
    stretch_keeps_the_rest(text)
  } else {
    first = if end > 0 and text[end - 1] == '\r' { text[..end - 1] } else { text[..end] }
    ending = text[first.size..end + 1]
    rest = text[end + 1..]
    stretch_keeps_the_rest(first)
    rows_keep_the_rest(rest)
    prove text == first + ending + rest
    prove without_endings(ending) == []
    prove rows_in(text) == first.trim_end_chars("\r").parts('\r') + rows_in(rest)
  }
}

proof fn stretch_keeps_the_rest(stretch: [u8]) {
  require not stretch.has('\n')
  claim stretch.trim_end_chars("\r").parts('\r').flat_map(row => row) == without_endings(stretch)

  kept = stretch.trim_end_chars("\r")
  parts_keep_the_rest(kept)
  prove without_endings(stretch[kept.size..]) == []
}

proof fn parts_keep_the_rest(stretch: [u8]) {
  require not stretch.has('\n')
  decreases stretch.size
  claim stretch.parts('\r').flat_map(row => row) == without_endings(stretch)

  if stretch.find('\r') is some(at) {
    prove stretch == stretch[..at] + ['\r'] + stretch[at + 1..]
    parts_join(stretch[..at], '\r', stretch[at + 1..])
    parts_keep_the_rest(stretch[at + 1..])
  }
}

// What was given as the chip number.
pub fn Line.scanned(self) -> Text { trim_spaces(@written.cut(',').0.utf8_lossy()) }

pub fn Line.label(self) -> Text {
  label = @written.cut(',').1 else return ""
  trim_spaces(label.utf8_lossy())
}

pub fn Line.chip(self) -> Chip? { chip.parse(@scanned()) }

// Each chip once, in the order of their first lines.
pub fn distinct_chips(lines: [Line]) -> List<Chip> {
  claim every line in lines {
    if line.chip() is some(given) { result.has(given) }
  }

  claim every at in 0..result.size {
    every earlier in 0..at { result[earlier] != result[at] }
  }

  Set.of(lines.filter_map(line => line.chip())).keys()
}

fn is_blank(written: [u8]) -> Bool { written.utf8_lossy().chars.all(is_space) }
