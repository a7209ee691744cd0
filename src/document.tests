// The document is split by the Python module, and its text is kept.
import ./helpers { split }
import ./old_aid { Extraction, Heading }

fn bracketed(label: Str, text: Str, guessed_level: u32?) -> Paragraph {
  Paragraph { label, is_bracketed: true, text, label_end: 1 + label.size, guessed_level }
}

test "the Python module splits a document, and takes i for a Roman numeral" {
  document = Document.split("Lease\n(h) £5\r\n(i) rent\n(A) tax", ["(a)", "(i)"])
  expect document.preamble == "Lease\n"
  expect document.paragraphs == [
    bracketed("h", "(h) £5\r\n", 0),
    bracketed("i", "(i) rent\n", 1),
    bracketed("A", "(A) tax", none),
  ]
}

test "it finds a declared heading, and guesses no level for it" {
  expect Document.split(" PART  1 Rent", ["1."], ["part"]).paragraphs == [
    Paragraph {
      label: "1",
      is_bracketed: false,
      text: " PART  1 Rent",
      label_end: 8,
      guessed_level: none,
      heading: Heading { word: "part", written: "PART  1" },
    },
  ]
}

test "text is kept as written" {
  document = split("Lease\r\n4. Rent\r\n  (a) is due\r\nmonthly")
  expect document.preamble == "Lease\r\n"
  expect document.paragraphs.map(it => it.text) == ["4. Rent\r\n", "  (a) is due\r\nmonthly"]
}

test "any text survives the trip through Python" (lines: List<(Bool, Text)>) {
  source =
    lines.map(((is_labeled, text)) => if is_labeled { "(a) {text}" } else { text }).join("\n")
  expect Document.split(source, ["(a)"]).paragraphs.size >= lines.count(line => line.0)
}

test "an answer that drops, rewords or reorders a paragraph is refused" {
  first = bracketed("a", "(a) pay\n", 0)
  second = bracketed("b", "(b) repair\n", 0)
  paragraphs: List<Paragraph> = match each(0..3) {
    0 => [first]
    1 => [first, bracketed("b", "(b) repaint\n", 0)]
    else => [second, first]
  }

  OldAid.extract.answer_next(Extraction { preamble: "", paragraphs })
  expect Document.split("(a) pay\n(b) repair\n", ["(a)"]) fails AlteredText {}
}
