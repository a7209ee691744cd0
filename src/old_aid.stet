// The reading aid's older Python module, legacy/reading_aid.py. old_aid.py answers the port.

pub data Paragraph {
  label: Text,  // without its punctuation, such as "h" or "4A"
  is_bracketed: Bool,
  text: Text,            // as written, from the label up to the next one
  guessed_level: Size?,  // a position in `styles`
}

pub data Extraction { preamble: Text, paragraphs: List<Paragraph> }

pub port OldAid {
  // `styles` has the first label of each level, as in ["1.", "(a)", "(i)"].
  extract(document: Str, styles: [Text]) readonly -> Extraction
}
