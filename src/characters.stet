// The characters that take up no room in a name, and those that mustn't be printed at all.
import unicode

// This is only for comparing. A name keeps most invisible characters, which some scripts need.
pub fn visible(text: Str) -> Text {
  var shown = ""
  for char in text.chars {
    if not is_invisible(char) { shown.push_char(char) }
  }

  shown
}

// No name is printed with these, since they could reorder the numbers beside it.
pub fn without_direction_marks(name: Str) -> Text {
  if name.is_ascii() { return name }

  var kept = ""
  for char in name.chars {
    if not is_direction_mark(char) { kept.push_char(char) }
  }

  kept
}

pub fn is_invisible(char: Char) -> Bool {
  unicode.is_default_ignorable(char) and not is_control(char)
}

// Direction overrides, embeddings and isolates count, since they change what a reader sees.
pub fn is_control(char: Char) -> Bool { char.is_unsafe_to_print() and not is_direction_mark(char) }

// These often come with text that's copied from a chat.
fn is_direction_mark(char: Char) -> Bool { char is '\u{200e}' | '\u{200f}' | '\u{61c}' }
