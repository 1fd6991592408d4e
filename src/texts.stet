// The kinds of text that people type. A form shows the message that follows each `where`.
import unicode

pub type Name = Text
  where not it.is_blank() and it.char_count() <= 100, "Enter a name of up to 100 characters."

pub type Line = Text where it.char_count() <= 100, "Keep this to 100 characters."
pub type Note = Text where it.char_count() <= 1_000, "Keep this to 1,000 characters."

// Whether these differ only in case, in spacing or in characters that aren't drawn. Letters that
// look alike, such as l and I, still count as different.
pub fn are_alike(a: Str, b: Str) -> Bool { as_read(a) == as_read(b) }

// These can have "aroC" drawn as "Cora".
pub fn has_direction_mark(name: Str) -> Bool {
  name.chars.any(c => c is '\u{202a}'..='\u{202e}' | '\u{2066}'..='\u{2069}')
}

fn as_read(name: Str) -> Text {
  var drawn = ""
  for c in name.chars {
    if not unicode.is_default_ignorable(c) { drawn.push_char(c) }
  }

  unicode.name_key(unicode.words(drawn).join(" "))
}
