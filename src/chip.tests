test "each of the three forms is read, however it's spaced or punctuated" {
  expect parse("985112345678901")?.number == "985112345678901"
  expect parse(" 985 112 345 678 901\r\n")?.number == "985112345678901"
  expect parse("985.112345678901")?.number == "985112345678901"
  expect parse("012*345*678")?.number == "012345678"
  expect parse("0a-01-2b-3c-4f")?.number == "0A012B3C4F"
}

test "a number with a character too few, too many or out of place is refused" {
  scanned = each(
    "",
    "---",
    "98511234567890",
    "9851123456789012",
    "98511234567890A",
    "01234567A",
    "OA012B3C4F",
    "985112345678901/",
    "98511234567890١",
  )
  expect parse(scanned) is none
}

// Unicode's space separators.
const spaces = " \u{a0}\u{1680}\u{2000}\u{2001}\u{2002}\u{2003}\u{2004}\u{2005}\u{2006}\u{2007}"
  + "\u{2008}\u{2009}\u{200a}\u{202f}\u{205f}\u{3000}"

test "only a space or punctuation may split a number, and a tab or line break may also border it" {
  number: Text = each("012345678", "0A1B2C3D4E", "985112345678901")
  padding = each("", " ", "-\u{a0}")
  for code in 0..=0x3000 {
    char = Char.of(u32(code)) else panic("it's below the surrogates")
    if char.to_digit(16) is not none { continue }

    is_filler = spaces.contains("{char}") or char is '-' | '.' | '*'
    for at in [0, 1, 5, number.size - 1, number.size] {
      is_border = (at == 0 or at == number.size) and char is '\t' | '\n' | '\r' | '\u{c}'
      expected: Text? = if is_filler or is_border { number } else { none }
      expect parse("{number[..at]}{padding}{char}{padding}{number[at..]}")?.number == expected
    }
  }
}
