// Chip numbers. Every registry would truthfully have no record of a mistyped one, so a number that
// can't be a chip's is refused before anybody is asked.

// A number in the one spelling that's sent to registries.
pub type Chip { pub readonly number: Text } where is_chip_number(number)

fn is_chip_number(text: Str) -> Bool {
  match text.size {
    9 | 15 => text.bytes.all(byte => byte.is_digit())
    10 => text.bytes.all(byte => byte is '0'..='9' | 'A'..='F')
    else => false
  }
}

// Reads a number as scanners and paperwork show it, such as "985 112 345 678 901" or "012*345*678".
pub fn parse(scanned: Str) -> Chip? {
  kept = scanned.upper_ascii().bytes.filter(byte => not byte.is_space() and not is_separator(byte))
  number = try kept.into_text()
  if is_chip_number(number) { Chip { number } } else { none }
}

fn is_separator(byte: u8) -> Bool { byte is '-' | '.' | '*' }
