test "each of the three forms is read, however it's spaced or punctuated" {
  expect parse("985112345678901")?.number == "985112345678901"
  expect parse(" 985 112 345 678 901\r\n")?.number == "985112345678901"
  expect parse("985.112345678901")?.number == "985112345678901"
  expect parse("012*345*678")?.number == "012345678"
  expect parse("0a-01-2b-3c-4f")?.number == "0A012B3C4F"
}

test "a number with a character too few, too many or out of place is refused" {
  scanned = each(
    "",
    "---",
    "98511234567890",
    "9851123456789012",
    "98511234567890A",
    "01234567A",
    "OA012B3C4F",
    "985112345678901/",
    "98511234567890١",
  )
  expect parse(scanned) is none
}
