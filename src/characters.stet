// The rules for characters in a line or a name: which are spaces, which take up no room, and which
// mustn't be printed at all.
import unicode

// An editor or a terminal may start a new line at any of these, and so show a different league.
pub fn looks_like_several_lines(text: Str) -> Bool {
  unicode.trim(text).chars
    .any(char => char is '\u{b}' | '\u{c}' | '\r' | '\u{85}' | '\u{2028}' | '\u{2029}')
}

pub fn has_control(text: Str) -> Bool { text.chars.any(char => is_control(char)) }

// Drops spaces and invisible characters from both ends, and evens out the spaces in between.
pub fn tidy_line(text: Str) -> Text {
  tidy_spaces(unicode.trim_where(text, char => char.is_space() or is_invisible(char)))
}

// Two names are the same team's just when their keys are equal.
pub fn name_key(name: Str) -> Text { unicode.name_key(tidy_spaces(visible(name))) }

// This is only for comparing. A name keeps most invisible characters, which some scripts need.
pub fn visible(text: Str) -> Text {
  var shown = ""
  for char in text.chars {
    if not is_invisible(char) { shown.push_char(char) }
  }

  shown
}

// No name is printed with these, since they could reorder the numbers beside it.
pub fn without_direction_marks(name: Str) -> Text {
  // Every line of a file comes through here, and copying each by characters makes reading about 15%
  // slower. No direction mark is ASCII.
  if name.is_ascii() { return name }

  var kept = ""
  for char in name.chars {
    if not is_direction_mark(char) { kept.push_char(char) }
  }

  kept
}

// Leaves one plain space between words. A table that's pasted from the web has tabs and no-break
// spaces.
fn tidy_spaces(text: Str) -> Text {
  var plain = ""
  for char in text.chars {
    plain.push_char(if char.is_space() { ' ' } else { char })
  }

  plain.words().list().join(" ")
}

fn is_invisible(char: Char) -> Bool { unicode.is_default_ignorable(char) and not is_control(char) }

// Direction overrides, embeddings and isolates count, since they change what a reader sees.
fn is_control(char: Char) -> Bool { char.is_unsafe_to_print() and not is_direction_mark(char) }

// These often come with text that's copied from a chat.
fn is_direction_mark(char: Char) -> Bool { char is '\u{200e}' | '\u{200f}' | '\u{61c}' }
