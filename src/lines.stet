// Where lines end. A line break is an LF, a CR, or a CR and its LF, even with invisible characters
// between them. legacy/reading_aid.py, which finds the labels that start lines, goes by that too.
import unicode
import ./invisibles { is_invisible }

const break_starts = ascii_set("\r\n")

// Returns the first line without its break, and all that follows, or none if there's no break.
fn cut_at_break(text: Str) -> (Str, Str)? {
  at = try text.find_in(break_starts)
  (line, rest) = (text[..at], text[at + 1..])
  if text[at] == '\n' { return (line, rest) }
  (_, after_invisibles) = unicode.split_prefix_where(rest, is_invisible)
  (line, after_invisibles.strip_prefix("\n") else rest)
}

pub fn count_breaks(text: Str) -> Int {
  var rest = text, count = 0
  while cut_at_break(rest) is some((_, after)) {
    rest = after
    count += 1
  }

  count
}

// Returns where a line starts, counting from 1, or the text's size if it has no such line.
pub fn start_of(text: Str, line: Int) -> Int {
  var rest = text
  for _ in 1..line {
    (_, after) = cut_at_break(rest) else return text.size
    rest = after
  }

  text.size - rest.size
}

// Returns the line that `text` has just ended, or none if it stops in the middle of one. For an
// empty text, that's an empty line.
pub fn just_ended(text: Str) -> Str? {
  var rest = text, last = text
  while not rest.is_empty() {
    (line, after) = try cut_at_break(rest)
    last = line
    rest = after
  }

  last
}
