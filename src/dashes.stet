// The hyphens and dashes. Three jobs each have a list of them, and the lists differ on purpose.
// - A quotation drops any of them after a label, since all are just punctuation there: `is_dash`.
// - A level's name, such as "sub-limb", is only joined by a true hyphen: `joins_words`. Any other
//   sets the words apart, as in "sub—limb", and a figure dash is only meant for digits.
// - In a label a figure dash is a hyphen too, since a label can have digits. An en dash or a hyphen
//   is read by what's around it: `_with_plain_dashes` in legacy/reading_aid.py.

const unicode_hyphen = '\u{2010}'
const no_break_hyphen = '\u{2011}'
const figure_dash = '\u{2012}'
const horizontal_bar = '\u{2015}'

pub fn joins_words(c: Char) -> Bool { c == '-' or c == unicode_hyphen or c == no_break_hyphen }

pub fn is_dash(c: Char) -> Bool {
  joins_words(c) or c == figure_dash or c is '–' | '—' or c == horizontal_bar
}
