// Chip numbers. Every registry would truthfully have no record of a mistyped one, so a number that
// can't be a chip's is refused before anybody is asked.

// A number in the one spelling that's sent to registries.
pub type Chip { pub readonly number: Text } where is_chip_number(number)

fn is_chip_number(text: Str) -> Bool {
  match text.size {
    9 | 15 => text.bytes.all(byte => byte.is_digit())
    10 => text.bytes.all(byte => byte is '0'..='9' | 'A'..='F')
    else => false
  }
}

// What's left of a scanned number without its spaces and punctuation, in capitals.
spec fn plain_spelling(scanned: [u8]) -> [u8] {
  scanned
    .map(byte => byte.upper_ascii())
    .filter(byte => not byte.is_space() and byte is not '-' | '.' | '*')
}

spec fn has_chip_form(number: [u8]) -> Bool {
  (number.size is 9 | 15 and every byte in number { byte is '0'..='9' })
    or (number.size == 10 and every byte in number { byte is '0'..='9' | 'A'..='F' })
}

spec fn digits_in(text: [u8]) -> [u8] { text.filter(byte => byte is '0'..='9') }

proof fn spelling_keeps_digits(scanned: [u8]) {
  claim digits_in(plain_spelling(scanned)) == digits_in(scanned)

  if scanned.size > 0 { spelling_keeps_digits(scanned[..scanned.size - 1]) }
}

// Reads a number as scanners and paperwork show it, such as "985 112 345 678 901" or "012*345*678".
pub fn parse(scanned: Str) -> Chip? {
  claim (result is not none) == has_chip_form(plain_spelling(scanned.bytes))
  claim if result is some(chip) { chip.number.bytes == plain_spelling(scanned.bytes) }

  // The harm: no digit is lost, added or changed, which would look up another pet.
  claim if result is some(chip) { digits_in(chip.number.bytes) == digits_in(scanned.bytes) }

  kept = scanned.upper_ascii().bytes.filter(byte => not byte.is_space() and not is_separator(byte))
  prove scanned.upper_ascii().bytes == scanned.bytes.map(byte => byte.upper_ascii())
  proof spelling_keeps_digits(scanned.bytes)

  number = try kept.into_text()
  if is_chip_number(number) { Chip { number } } else { none }
}

fn is_separator(byte: u8) -> Bool { byte is '-' | '.' | '*' }
