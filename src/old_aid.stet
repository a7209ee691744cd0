// The reading aid's older Python module, legacy/reading_aid.py. old_aid.py answers the port.

pub data Heading {
  word: Text,     // as declared, such as "schedule"
  written: Text,  // the word and its label, such as "SCHEDULE 1", spelled plainly as a label is
}

pub data Paragraph {
  // It's without its punctuation, such as "h" or "4A", with plain hyphens and nothing invisible.
  label: Text,
  is_bracketed: Bool,
  text: Text,           // as written, from the label up to the next one
  label_end: Int,       // the byte of `text` where the label ends, before its punctuation
  guessed_level: u32?,  // a position in `styles`
  heading: Heading? = none,
}

pub data Extraction { preamble: Text, paragraphs: List<Paragraph> }

pub port OldAid {
  // `styles` has the first label of each level, as in ["1.", "(a)", "(i)"].
  extract(document: Str, styles: [Text], heading_words: [Text]) readonly -> Extraction
}
