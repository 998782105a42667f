import unicode

// A name as it reads, with no invisible characters and one space between its words.
pub fn as_read(name: Str) -> Text {
  visible = unicode.split_where(name, unicode.is_default_ignorable).join("")
  words = unicode.split_where(visible, char => char.is_space()).filter(word => not word.is_empty())
  words.join(" ")
}
