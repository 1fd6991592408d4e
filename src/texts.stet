// The kinds of text that people type. A form shows the message that follows each `where`.
import calls
import unicode

pub type Name = Text
  where not it.is_blank() and it.char_count() <= 100, "Enter a name of up to 100 characters."

pub type Line = Text where it.char_count() <= 100, "Keep this to 100 characters."
pub type Note = Text where it.char_count() <= 1_000, "Keep this to 1,000 characters."

// Whether these differ only in case, in spacing or in characters that aren't drawn. Letters that
// look alike, such as l and I, still count as different.
pub fn are_alike(a: Str, b: Str) -> Bool { as_read(a) == as_read(b) }

// These can have "aroC" drawn as "Cora".
pub fn has_direction_mark(name: Str) -> Bool {
  name.chars.any(c => c is '\u{202a}'..='\u{202e}' | '\u{2066}'..='\u{2069}')
}

// What has to have a name of its own. The forms for a member's name show a refusal at their end.
pub table NameKind | field: Str? | if_taken: Str {
  member           | none        | "Someone on the team already has that name."
  area             | "name"      | "There's already an area with that name."
  operator         | "name"      | "There's already an operator with that name."
  campaign         | "name"      | "This operator already has a campaign with that name."
}

// Refuses to put `name` in place of `was` if it breaks rule 13 in NOTES.md. `others` gives the
// names that it has to differ from. An earlier release may have saved a name that would now be
// refused, so one that isn't changing may stay. That's also why none of this is part of `Name`.
pub fn check_name<E>(kind: NameKind, name: Name, was: Name?, others: fn() -> List<Name> fails E) {
  if was == name { return }
  if has_direction_mark(name) {
    fail calls.invalid(
      "This name has an invisible mark that sets the direction of text. Type it again without that.",
      field: kind.field,
    )
  }

  if with_plain_spaces(name).is_blank() {
    fail calls.invalid("Enter a name of up to 100 characters.", field: kind.field)
  }

  if is_taken(name, others()) { fail calls.invalid(kind.if_taken, field: kind.field) }
}

pub fn is_taken(name: Str, others: [Name]) -> Bool {
  wanted = as_read(name)
  others.any(other => as_read(other) == wanted)
}

// The braille blank is drawn as a space, though Unicode doesn't call it one.
fn with_plain_spaces(name: Str) -> Text { name.replace("\u{2800}", " ") }

fn as_read(name: Str) -> Text {
  var drawn = ""
  for c in with_plain_spaces(name).chars {
    if not unicode.is_default_ignorable(c) { drawn.push_char(c) }
  }

  unicode.name_key(unicode.words(drawn).join(" "))
}
