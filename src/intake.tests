fn fields(list: [u8]) -> List<(Int, Text, Text)> {
  parse(list).map(line => (line.number, line.scanned(), line.label()))
}

test "a label is the rest of its line, and spaces around it and the number are dropped" {
  expect fields(" 012 345 678 , Tabby, grey \n12\n,Zoë\u{a0}\n\u{3000}34, ")
    == [(1, "012 345 678", "Tabby, grey"), (2, "12", ""), (3, "", "Zoë"), (4, "34", "")]
}

test "blank lines are skipped but counted" {
  expect fields("\n  \r\n\u{a0}\n12\n\n") == [(4, "12", "")]
  expect parse(each("", "\n", "\u{feff}", "\u{feff} \r\n")).is_empty()
}

test "a tab isn't a space, but doesn't spoil a number" {
  expect fields("\t\n12,\tRex") == [(1, "\t", ""), (2, "12", "\tRex")]
  expect parse("\t012345678\t,Rex")[0].chip()?.number == "012345678"
}

test "a line is kept as it was written, less its ending and the list's byte-order mark" {
  written = concat([" 12 , Zo", [0xeb], " "])
  list = concat([each("", "\u{feff}"), written, each("", "\n", "\r\n", "\r", "\r\r\n")])
  expect parse(list) == [Line { number: 1, written }]
  expect fields(list) == [(1, "12", "Zo�")]
}

test "a chip counts once, however it's written" {
  lines = parse("0a1b-2c3d-4e\n12\n012345678\n0A1B2C3D4E,Rex\n012*345*678")
  expect distinct_chips(lines).map(found => found.number) == ["0A1B2C3D4E", "012345678"]
}

table Ending | written: Str {
  lf         | "\n"
  cr         | "\r"
  cr_lf      | "\r\n"
  cr_cr_lf   | "\r\r\n"
}

test "rows with any mix of endings are read back, each with its own number" (
  rows: List<(List<u8>, Ending)>,
  drops_last_ending: Bool,
) {
  var list = copy "\u{feff}".bytes, expected = List<Line>(), number = 0
  for (bytes, ending) in rows {
    written = bytes.filter(byte => byte is not '\r' | '\n')
    extends_last_ending = list.ends_with("\r") and written.is_empty() and ending is not :cr
    if extends_last_ending { continue }

    number += 1
    list += concat([written, ending.written])
    if not is_blank(written) { expected.push(Line { number, written }) }
  }

  while drops_last_ending and list.last() is some('\r' | '\n') { _ = list.pop() }
  expect parse(list) == expected
}

test "any bytes can be read" (list: List<u8>) {
  var with_line_feeds = copy list
  while with_line_feeds.contains("\r\n") { with_line_feeds = with_line_feeds.replace("\r\n", "\n") }
  with_line_feeds = with_line_feeds.replace("\r", "\n")

  for line in parse(list) {
    expect with_line_feeds.split('\n').get(line.number - 1) is some(row)
      and row.contains(line.written)
    expect not line.scanned().has(',') and not line.label().ends_with(" ")
  }
}
