import unicode
import ../share/spacing { as_read }

// Two names have the same key if they differ only in capitals, spacing or invisible characters.
pub fn reading_key(name: Str) -> Text { unicode.name_key(as_read(name)) }
