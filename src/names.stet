// Decides what can name a transmitter or a task, and which names are the same.
import unicode

// A cell without one holds at most a mark, such as a ditto or a dash, whose meaning can't be known.
pub fn has_letter_or_digit(typed: Str) -> Bool {
  typed.chars.any(c => unicode.is_letter(c) or unicode.is_digit(c))
}

// Two names are the same if their keys are, and a name is missing if its key is empty.
pub fn key(name: Str) -> Text {
  // These go first, since one may be inside a run of spaces, or between a letter and its accent.
  visible = unicode.split_where(name, is_ignored).join("")
  unicode.name_key(unicode.words(visible).join(" "))
}

// The soft hyphen, the zero-width space, two direction marks, the word joiner and the byte-order
// mark.
fn is_ignored(c: Char) -> Bool {
  c is '\u{ad}' | '\u{200b}' | '\u{200e}' | '\u{200f}' | '\u{2060}' | '\u{feff}'
}
