// Invisible formatting characters, such as a zero-width space. The text keeps them, but whatever
// decides a reference or a line number reads it without them.
import unicode

pub fn is_invisible(c: Char) -> Bool { c.utf8_size() > 1 and unicode.category(c) == :format }

pub fn visible(text: Str) -> Text {
  if text.is_ascii() { return text }
  unicode.split_where(text, is_invisible).join("")
}
