// What counts as a space. It's the same in a chip number, a list and a registry's details.

// A no-break space is one, but a tab or a line break isn't.
pub fn is_space(char: Char) -> Bool { char.is_space() and not char.is_unsafe_to_print() }

pub fn trim_spaces(text: Str) -> Text {
  var start: Int? = none, end = 0, at = 0
  for char in text.chars {
    if not is_space(char) {
      start = start else at
      end = at + char.utf8_size()
    }

    at += char.utf8_size()
  }

  if start is some(first) { text[first..end] } else { "" }
}
