import ./document { Document }
import ./scheme { Scheme }
import ./steps { Label }

pub fn usual_scheme() -> Scheme { Scheme.parse(scheme.default_declaration) }

pub fn with_headings(declaration: Str = scheme.default_declaration) -> Scheme {
  Scheme.parse(declaration, attachments: "schedule 1, exhibit A", divisions: "part 1, article I")
}

pub fn split(source: Str, declared: Scheme) -> Document {
  Document.split(source, declared.styles(), declared.heading_words())
}

// Returns the labels in a line such as "4. h ?a +i". One with no dot is in brackets. A question
// mark starts a line that may be running text, and a plus sign stays on the same line.
pub fn labels_in(declared: Scheme, labels: Str) -> List<Label> {
  labels.words().map(word => Label {
    places: declared.places(word.trim_chars(ascii_set("?+.")), not word.ends_with(".")),
    setting: match word[0] {
      '?' => :may_be_running_text
      '+' => :same_line
      else => :fresh_line
    },
  })
}
