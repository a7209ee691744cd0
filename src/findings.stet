// What's known of each paragraph's reference, beside what the old aid said.
import ./document { Document }
import ./old_aid { Paragraph }
import ./readings
import ./scheme { Place, Scheme }
import ./steps { Reference, Step }

pub type Order = in_order | maybe_out_of_order | out_of_order

pub data Finding {
  line: Int,
  // Each reference that a fitting reading gives, in words. There are none if the label isn't in the
  // scheme.
  references: List<Text>,
  old_reference: Text?,
  order: Order,
  missing_before: Int,  // how many paragraphs every fitting reading takes to be missing just before
}

pub fn Finding.is_outside_scheme(self) -> Bool { @references.is_empty() }

pub fn Finding.is_in_doubt(self) -> Bool { @references.size > 1 }

pub fn Finding.is_changed(self) -> Bool { @references is [only] and @old_reference != only }

// Returns a finding for each paragraph, in order.
pub fn examine(document: Document, declared: Scheme, extra_deletions: u32) -> List<Finding> {
  labels = document.paragraphs.map(it => declared.places(it.label, it.is_bracketed))
  fitting = readings.fitting_steps(labels, extra_deletions)

  var findings = List<Finding>(), guess = Reference(), line = 1 + line_breaks(document.preamble)
  for index, paragraph in document.paragraphs {
    var old_reference: Text? = none
    if guessed_place(paragraph, labels[index]) is some(place) {
      guess = steps.enter(guess, place)
      old_reference = declared.say(guess)
    }

    found = fitting[index]
    findings.push(Finding {
      line,
      references: if labels[index].is_empty() { [] } else { said_once_each(declared, found) },
      old_reference,
      order: order_of(found),
      missing_before: found.map(step => step.cost.missing).min() else panic("no reading fits"),
    })

    line += line_breaks(paragraph.text)
  }

  findings
}

fn guessed_place(paragraph: Paragraph, places: [Place]) -> read Place? {
  level = try paragraph.guessed_level
  places.first_where(place => place.level == level)
}

// Two readings can agree on a reference, and differ only in how they got there.
fn said_once_each(declared: Scheme, found: [Step]) -> List<Text> {
  var references = List<Text>()
  for step in found { references.push_unique(declared.say(step.to)) }
  references
}

fn order_of(found: [Step]) -> Order {
  count = found.count(step => step.cost.out_of_order > 0)
  if count == 0 {
    :in_order
  } else if count == found.size {
    :out_of_order
  } else {
    :maybe_out_of_order
  }
}

fn line_breaks(text: Str) -> Int { text.count("\n") + text.count("\r") - text.count("\r\n") }
