// What keeps two batches' codes, or two nurseries' names, from reading the same.
import calls
import unicode
import ../share/spacing { as_read }

// No list of blank characters is complete, so this says which kinds are let in.
fn is_allowed(char: Char) -> Bool {
  // Some scripts need these, and `as_read` leaves them out. But one that's a letter is drawn as a
  // gap, and these two ranges reorder what follows.
  if unicode.is_default_ignorable(char) {
    return not unicode.is_letter(char)
      and char is not '\u{202a}'..='\u{202e}' | '\u{2066}'..='\u{2069}'
  }

  match unicode.category(char) {
    :space_separator => true

    // The early ones have ° and №, and the others ㈱ and ㈜. The blank ones are among the rest.
    :other_symbol => char < '\u{2800}' or char is '\u{3200}'..='\u{33ff}'
    else => unicode.is_printable(char)
  }
}

// This isn't a `where`, since names that were saved before it have to stay as they are.
pub fn check_readable(name: Str, field: Str) {
  if as_read(name).is_empty() or not name.chars.all(is_allowed) {
    fail calls.invalid(
      "Use only letters, digits, punctuation and common symbols. If you pasted this, try typing it.",
      field: field,
    )
  }
}

// Two names have the same key if they differ only in capitals, spacing or invisible characters. In
// an old name, a character that's no longer allowed counts as a space.
pub fn reading_key(name: Str) -> Text {
  allowed = unicode.split_where(as_read(name), char => not is_allowed(char)).join(" ")
  unicode.name_key(as_read(allowed))
}
