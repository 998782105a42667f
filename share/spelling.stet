// How a batch's code or a nursery's name may be spelled, so that no two of them read the same. The
// page uses this too, to match what's typed with a nursery.
import calls
import unicode

// What the rule applies to, the form's field for it, and what's said of a repeat.
pub table Label | field: Str | repeated: Str {
  batch_code    | "code"     | "Another batch has that code."
  nursery_name  | "name"     | "Another nursery has that name."
}

// Checks the code or name that's being given to the record `id`. `reading_the_same` has the ids of
// the records whose own has the same `reading_key`. This isn't a `where`, since those that were
// saved before the rule have to stay as they are.
pub fn check_new(label: Label, text: Str, id: Str, reading_the_same: [Text]) {
  if as_read(text).is_empty() or not text.chars.all(is_allowed) {
    fail calls.invalid(
      "Use only letters, digits, punctuation and common symbols. If you pasted this, try typing it.",
      field: label.field,
    )
  }

  if reading_the_same.any(other => other != id) {
    fail calls.invalid(label.repeated, field: label.field)
  }
}

// Two names have the same key if they differ only in capitals, spacing or invisible characters. In
// an old name, a character that's no longer allowed counts as a space.
pub fn reading_key(name: Str) -> Text {
  allowed = unicode.split_where(as_read(name), char => not is_allowed(char)).join(" ")
  unicode.name_key(as_read(allowed))
}

// A name as it reads, with no invisible characters and one space between its words.
pub fn as_read(name: Str) -> Text {
  visible = unicode.split_where(name, unicode.is_default_ignorable).join("")
  words = unicode.split_where(visible, char => char.is_space()).filter(word => not word.is_empty())
  words.join(" ")
}

// No list of blank characters is complete, so this says which kinds are let in.
fn is_allowed(char: Char) -> Bool {
  // Some scripts need these, and `as_read` leaves them out. But one that's a letter is drawn as a
  // gap, and these two ranges reorder what follows.
  if unicode.is_default_ignorable(char) {
    return not unicode.is_letter(char)
      and char is not '\u{202a}'..='\u{202e}' | '\u{2066}'..='\u{2069}'
  }

  match unicode.category(char) {
    :space_separator => true

    // The early ones have ° and №, and the others ㈱ and ㈜. The blank ones are among the rest.
    :other_symbol => char < '\u{2800}' or char is '\u{3200}'..='\u{33ff}'
    else => unicode.is_printable(char)
  }
}
