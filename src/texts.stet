// The kinds of text that people type. A form shows the message that follows each `where`.
import unicode

pub type Name = Text
  where not it.is_blank() and it.char_count() <= 100, "Enter a name of up to 100 characters."

pub type Line = Text where it.char_count() <= 100, "Keep this to 100 characters."
pub type Note = Text where it.char_count() <= 1_000, "Keep this to 1,000 characters."

// Whether these differ only in case, in spacing or in characters that aren't drawn. Letters that
// look alike, such as l and I, still count as different.
pub fn are_alike(a: Str, b: Str) -> Bool { as_read(a) == as_read(b) }

// These can have "aroC" drawn as "Cora".
pub fn has_direction_mark(name: Str) -> Bool {
  name.chars.any(c => c is '\u{202a}'..='\u{202e}' | '\u{2066}'..='\u{2069}')
}

// Why nothing may be given this name. It isn't part of `Name`, since saved names have to open.
pub fn new_name_problem(name: Str) -> Text? {
  if has_direction_mark(name) {
    return "This name has an invisible mark that sets the direction of text. Type it again without that."
  }

  if with_plain_spaces(name).is_blank() { return "Enter a name of up to 100 characters." }
  none
}

// The braille blank is drawn as a space, though Unicode doesn't call it one.
fn with_plain_spaces(name: Str) -> Text { name.replace("\u{2800}", " ") }

fn as_read(name: Str) -> Text {
  var drawn = ""
  for c in with_plain_spaces(name).chars {
    if not unicode.is_default_ignorable(c) { drawn.push_char(c) }
  }

  unicode.name_key(unicode.words(drawn).join(" "))
}
