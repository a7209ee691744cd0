// What the other tests share.
import ./document { Document, LineNumber }
import ./findings { Finding }
import ./report
import ./scheme { Scheme }
import ./steps { Label }

pub fn usual_scheme() -> Scheme { Scheme.parse(scheme.default_declaration) }

pub fn with_headings(declaration: Str = scheme.default_declaration) -> Scheme {
  Scheme.parse(declaration, attachments: "schedule 1, exhibit A", divisions: "part 1, article I")
}

// Declares the headings only if a line of labels has one, so that the others are tried without.
pub fn scheme_for(declaration: Str, labels: Str) -> Scheme {
  if labels.has('_') { with_headings(declaration) } else { Scheme.parse(declaration) }
}

pub fn split(source: Str, declared: Scheme = usual_scheme(), start: LineNumber = 1) -> Document {
  Document.split(source, declared.styles(), declared.heading_words(), start)
}

// Returns the labels that are found, as in "4. (a) SCHEDULE 1", whatever punctuation they had.
pub fn labels_found(source: Str, declared: Scheme = usual_scheme()) -> Text {
  split(source, declared).paragraphs
    .map(it => {
      if it.heading is some(heading) {
        heading.written
      } else if it.is_bracketed {
        "({it.label})"
      } else {
        "{it.label}."
      }
    })
    .join(" ")
}

// The source is there to be shown if it fails.
pub fn expect_labels(source: Str, expected: Str, declared: Scheme = usual_scheme()) {
  expect (source, labels_found(source, declared)) == (source, expected)
}

pub data Examined { document: Document, found: List<Finding> }

pub fn examined(
  source: Str,
  declared: Scheme = usual_scheme(),
  extra_deletions: u32 = 0,
) -> Examined {
  document = split(source, declared)
  Examined { found: findings.examine(document, declared, extra_deletions), document }
}

pub fn Examined.report(self, is_brief: Bool = false) -> List<Text> {
  report.changes(@document, @found, is_brief)
}

// Returns the pieces that --all prints.
pub fn Examined.read_out(self) -> List<Text> { report.read_through(@document, @found) }

// Returns what --all announces, once it's seen to keep the text.
pub fn Examined.announcements(self) -> List<Text> {
  pieces = @read_out()
  expect pieces.chunks(2).map(pair => pair[1]).join("") == @document.source
  pieces.chunks(2).map(pair => pair[0])
}

pub fn Examined.all_heard(self) -> List<Text> { @report() + @announcements() }

// Returns the labels in a line such as "Part_1 4. h ?a +i". One with no dot or heading's word is in
// brackets. A question mark starts a line that may be running text, and a plus sign stays on the
// same line.
pub fn labels_in(declared: Scheme, labels: Str) -> List<Label> {
  labels.words().map(word => Label {
    places: match word.trim_chars(ascii_set("?+.")).cut('_') {
      (name, some(label)) => declared.heading_places(name.lower_ascii(), label)
      (label, none) => declared.places(label, not word.ends_with("."))
    },
    setting: match word[0] {
      '?' => :may_be_running_text
      '+' => :same_line
      else => :fresh_line
    },
  })
}
