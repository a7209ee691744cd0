// A document, split into its labeled paragraphs. Nothing can be proved about the Python that splits
// it, so its answer is checked here, and no Document can skip the check.
import ./lines
import ./old_aid { OldAid, Paragraph }

pub type Document {
  pub readonly source: Text,
  pub readonly preamble: Text,  // what comes before the first label
  pub readonly paragraphs: List<Paragraph>,
}
  // **Nothing lost.** The pieces, in order, are exactly the text that was read.
  claim @preamble.bytes + @paragraphs.flat_map(paragraph => paragraph.text.bytes) == @source.bytes

// The Python module's pieces don't add up to the document.
pub data AlteredText {}

pub type LineNumber = Int where it >= 1, "lines count from 1"

// The old aid isn't shown the lines before `start`, so they're all in the preamble.
pub fn Document.split(
  source: Str,
  styles: [Text],
  heading_words: [Text] = [],
  start: LineNumber = 1,
) -> Document {
  claim if succeeds { result.source == source }

  skipped = lines.start_of(source, start)
  extraction = OldAid.extract(source[skipped..], styles, heading_words)
  preamble = source[..skipped] + extraction.preamble
  var joined = copy preamble.bytes
  joined.append(extraction.paragraphs.flat_map(paragraph => paragraph.text.bytes))
  if joined != source.bytes { fail AlteredText {} }

  Document { source, preamble, paragraphs: extraction.paragraphs }
}

// Returns the line that each paragraph starts on.
pub fn Document.line_numbers(self) -> List<Int> {
  var numbers = List<Int>(), line = 1 + lines.count_breaks(@preamble)
  for paragraph in @paragraphs {
    numbers.push(line)
    line += lines.count_breaks(paragraph.text)
  }

  numbers
}
