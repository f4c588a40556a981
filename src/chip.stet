// Chip numbers. Every registry would truthfully have no record of a mistyped one, so a number that
// can't be a chip's is refused before anybody is asked.
import ./spacing { is_space }

// A number in the one spelling that's sent to registries.
pub type Chip { pub readonly number: Text } where is_chip_number(number)

fn is_chip_number(text: Str) -> Bool {
  match text.size {
    9 | 15 => text.bytes.all(byte => byte.is_digit())
    10 => text.bytes.all(byte => byte is '0'..='9' | 'A'..='F')
    else => false
  }
}

spec fn is_filler(char: Char) -> Bool {
  char is '-' | '.' | '*' | ' ' | '\u{a0}' | '\u{1680}' | '\u{2000}'..='\u{200a}'
    or char is '\u{202f}' | '\u{205f}' | '\u{3000}'
}

spec fn in_capitals_without_filler(scanned: [Char]) -> [Char] {
  scanned.map(char => char.upper_ascii()).filter(char => not is_filler(char))
}

// What's left of a scanned number without its spaces and punctuation, or the tabs and line breaks
// around it, in capitals.
spec fn plain_spelling(scanned: Str) -> [u8] {
  Text.from_chars(in_capitals_without_filler(scanned.char_list())).trim().bytes
}

spec fn has_chip_form(number: [u8]) -> Bool {
  (number.size is 9 | 15 and every byte in number { byte is '0'..='9' })
    or (number.size == 10 and every byte in number { byte is '0'..='9' | 'A'..='F' })
}

spec fn is_digit(code: Int) -> Bool { '0' <= code <= '9' }
spec fn digits_in(text: [u8]) -> [Int] { utf8_chars(text).filter(is_digit) }
spec fn digits_among(chars: [Char]) -> [Int] { chars.map(char => Int(u32(char))).filter(is_digit) }

proof fn spelling_keeps_digits(scanned: [Char]) {
  claim digits_among(in_capitals_without_filler(scanned)) == digits_among(scanned)

  if scanned.size > 0 { spelling_keeps_digits(scanned[..scanned.size - 1]) }
}

// Reads a number as scanners and paperwork show it, such as "985 112 345 678 901" or "012*345*678".
pub fn parse(scanned: Str) -> Chip? {
  claim (result is not none) == has_chip_form(plain_spelling(scanned))
  claim if result is some(chip) { chip.number.bytes == plain_spelling(scanned) }

  // The harm: no digit is lost, added or changed, which would look up another pet.
  claim if result is some(chip) { digits_in(chip.number.bytes) == digits_in(scanned.bytes) }

  kept = scanned.char_list().map(char => char.upper_ascii()).filter(char => not is_separator(char))
  joined = Text.from_chars(kept)
  prove kept == in_capitals_without_filler(scanned.char_list())
  proof spelling_keeps_digits(scanned.char_list())
  proof utf8_chars_trimmed(joined.bytes, is_digit)

  // A tab or a line break inside it stays, and spoils it, since what follows is another column.
  number = joined.trim()
  if is_chip_number(number) { Chip { number } } else { none }
}

fn is_separator(char: Char) -> Bool { is_space(char) or char is '-' | '.' | '*' }
