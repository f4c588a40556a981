// Reads a list of animals. Each line has a chip number, and optionally a comma and a label.
import ./chip { Chip }
import ./rows { rows_of }
import ./spacing { is_space, trim_spaces }

// A Line is a row of the list that isn't blank, and its number counts the blank rows too. It's kept
// as bytes, so that it can be saved just as it was written.
pub data Line { number: Int, written: List<u8> }

pub fn parse(list: [u8]) -> List<Line> {
  spec all_rows = rows_of(list)

  // Each line is the row that its number says, and they're in order, so none is there twice.
  claim every line in result {
    1 <= line.number <= all_rows.size
      and line.written == all_rows[line.number - 1]
      and not is_blank(line.written)
  }

  claim every at in 1..result.size { result[at - 1].number < result[at].number }

  // The harm: no animal is left out.
  claim every index, row in all_rows {
    is_blank(row) or any line in result { line.number == index + 1 }
  }

  // Nor is one hidden in another's line.
  claim every line in result { not line.written.has('\r') and not line.written.has('\n') }

  var lines = List<Line>()
  for index, written in rows_of(list) {
    if not is_blank(written) { lines.push(Line { number: index + 1, written }) }
  }

  lines
}

// What was given as the chip number.
pub fn Line.scanned(self) -> Text { trim_spaces(@written.cut(',').0.utf8_lossy()) }

pub fn Line.label(self) -> Text {
  label = @written.cut(',').1 else return ""
  trim_spaces(label.utf8_lossy())
}

pub fn Line.chip(self) -> Chip? { chip.parse(@scanned()) }

// Each chip once, in the order of their first lines.
pub fn distinct_chips(lines: [Line]) -> List<Chip> {
  claim every line in lines {
    if line.chip() is some(given) { result.has(given) }
  }

  claim every at in 0..result.size {
    every earlier in 0..at { result[earlier] != result[at] }
  }

  Set.of(lines.filter_map(line => line.chip())).keys()
}

fn is_blank(written: [u8]) -> Bool { written.utf8_lossy().chars.all(is_space) }
