import unicode

// Two names have the same key if they differ only in capitals, spacing or invisible characters.
pub fn reading_key(name: Str) -> Text {
  visible = unicode.split_where(name, unicode.is_default_ignorable).join("")
  words = unicode.split_where(visible, char => char.is_space()).filter(word => not word.is_empty())
  unicode.name_key(words.join(" "))
}
