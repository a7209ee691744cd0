// Tells which lines may be running text: a sentence that wrapped just before something like a
// label, as in "under section" and then "7. This". Whether it is one is left to the search.
import unicode
import ./dashes
import ./document { Document }
import ./invisibles { visible }
import ./labels
import ./lines
import ./old_aid { Paragraph }
import ./scheme { Scheme }

// Where a label stands. The first two start a line, and the last follows another label there.
pub type Setting = fresh_line | may_be_running_text | same_line

const citing_words: List<Text> = [
  "section", "subsection", "paragraph", "subparagraph", "clause", "subclause", "item", "article",
]

// Returns the setting of each paragraph's label.
pub fn settings(document: Document, declared: Scheme) -> List<Setting> {
  claim result.size == document.paragraphs.size

  names = citing_words + declared.names().map(name => comparable(visible(name)))
  List.filled_by(document.paragraphs.size, index => {
    before = if index == 0 {
      document.preamble[..]
    } else {
      document.paragraphs[index - 1].text[..]
    }

    line = lines.just_ended(before) else return :same_line
    if leads_into(unicode.trim(visible(line)), document.paragraphs[index], names) {
      :may_be_running_text
    } else {
      :fresh_line
    }
  })
}

fn leads_into(written: Str, next: Paragraph, names: [Text]) -> Bool {
  if next.heading is not none and ends_mid_sentence(written) { return true }

  line = comparable(written)
  singular = line.trim_suffix("s")
  singular.ends_with("§")
    or names.any(name => ends_with_word(line, name) or ends_with_word(singular, name))
    or (last_number_word(next) is some(word) and ends_with_word(line, word))
}

fn ends_mid_sentence(line: Str) -> Bool {
  word = last_word(line)
  line.ends_with(",") or (not word.is_empty() and word.chars.all(c => unicode.is_lower(c)))
}

// Ignores case, and how words are separated, since a level's name can have several.
fn comparable(text: Str) -> Text {
  var plain = ""
  for c in unicode.fold_full(text).chars {
    if not c.is_space() and not dashes.joins_words(c) {
      plain.push_char(c)
    } else if not plain.ends_with(" ") {
      plain.push(' ')
    }
  }

  plain
}

fn ends_with_word(line: Str, word: Str) -> Bool {
  before = line.strip_suffix(word) else return false
  last_word(before).is_empty()
}

// It's empty unless the text ends with a letter or a digit.
fn last_word(text: Str) -> Str {
  unicode.split_suffix_where(text, c => unicode.is_letter(c) or unicode.is_digit(c)).1
}

// Returns "five" for (45) or (2.5), and none unless the label is a number in brackets.
fn last_number_word(paragraph: Paragraph) -> Text? {
  (whole, fraction) = paragraph.label.cut('.')
  is_number = [whole, fraction else ""].all(part => part.bytes.all(byte => byte.is_digit()))
  if not paragraph.is_bracketed or not is_number { return none }
  meanings = labels.meanings(paragraph.label, :digits)
  spoken = (try meanings.first()).spoken
  "{try spoken.words().last()}"
}
