// What's known of each paragraph's reference, beside what the old aid said.
import ./document { Document }
import ./finding_rules {
  chooses_the_only_reading, gives_the_least_gaps, hides_no_doubt, is_new_start, is_only,
  makes_nothing_up, misses_no_label_out_of_order, tells_of_each_new_start,
}
import ./guess_rules { is_old_reference }
import ./guesses
import ./old_aid { Paragraph }
import ./reading_rules { Reading, fits, state_before }
import ./readings
import ./scheme { Place, Scheme }
import ./step_rules { starting_again_is_out_of_order }
import ./steps { Cost, Label, Step }
import ./wrapping

part proofs/findings

pub type Order = in_order | maybe_out_of_order | out_of_order

pub data Finding {
  line: Int,
  // Each reference that a fitting reading gives, in words, and whether one takes the label as
  // running text. There's neither if the label isn't in the scheme.
  references: List<Text>,
  may_be_text: Bool,
  old_reference: Text?,
  order: Order,
  missing_before: Int,  // how many paragraphs every fitting reading takes to be missing just before
}

pub fn Finding.is_outside_scheme(self) -> Bool { @references.is_empty() and not @may_be_text }

pub fn Finding.is_in_doubt(self) -> Bool {
  @references.size > (if @may_be_text { 0 } else { 1 })
}

// The old aid took every label for a paragraph's.
pub fn Finding.is_changed(self) -> Bool {
  if @may_be_text { return @references.is_empty() }
  @references is [only] and @old_reference != only
}

// Returns what each paragraph's label could be.
pub fn labels_of(document: Document, declared: Scheme) -> List<Label> {
  claim result.size == document.paragraphs.size
  claim every index, paragraph in document.paragraphs {
    result[index].setting == wrapping.settings(document, declared)[index]
      and if paragraph.heading is some(heading) {
        result[index].places == declared.heading_places(heading.word, paragraph.label)
      } else {
        result[index].places == declared.places(paragraph.label, paragraph.is_bracketed)
      }
  }

  settings = wrapping.settings(document, declared)
  List.filled_by(settings.size, index => {
    paragraph = document.paragraphs[index]
    Label { places: places_of(paragraph, declared), setting: settings[index] }
  })
}

fn places_of(paragraph: Paragraph, declared: Scheme) -> List<Place> {
  if paragraph.heading is some(heading) {
    declared.heading_places(heading.word, paragraph.label)
  } else {
    declared.places(paragraph.label, paragraph.is_bracketed)
  }
}

// Returns a finding for each paragraph, in order. The claims are spelled out in finding_rules.stet.
pub fn examine(document: Document, declared: Scheme, extra_deletions: u32) -> List<Finding> {
  spec labels = labels_of(document, declared)
  claim result.size == document.paragraphs.size
  claim every index, finding in result {
    (finding.references.is_empty() and not finding.may_be_text) == labels[index].places.is_empty()
  }

  claim hides_no_doubt(declared, labels, extra_deletions, result)
  claim makes_nothing_up(declared, labels, extra_deletions, result)
  claim chooses_the_only_reading(declared, labels, extra_deletions, result) by {
    one_reading_is_chosen(declared, labels, extra_deletions, result)
  }

  claim misses_no_label_out_of_order(labels, extra_deletions, result)
  claim gives_the_least_gaps(labels, extra_deletions, result)
  claim tells_of_each_new_start(labels, extra_deletions, result) by {
    new_starts_are_out_of_order(labels, extra_deletions, result)
  }

  // The old reference comes from the old aid's guesses alone, whatever the readings are.
  claim every index, finding in result {
    is_old_reference(declared, document.paragraphs, labels, index, finding.old_reference)
  }

  // **No guess is forgotten.** Wherever the old aid guessed a level, it gave a reference.
  claim every index, finding in result {
    (finding.old_reference is none) == (document.paragraphs[index].guessed_level is none)
  }

  labels = labels_of(document, declared)
  fitting = readings.fitting_steps(labels, extra_deletions)
  old_references = guesses.old_references(declared, document.paragraphs, labels)
  put_together(declared, labels, fitting, document.line_numbers(), old_references)
}

// Each list has an item for each paragraph.
fn put_together(
  declared: Scheme,
  labels: [Label],
  fitting: [List<Step>],
  lines: [Int],
  take old_references: List<Text?>,
) -> List<Finding> {
  claim result.size == (old old_references).size
  claim every index, finding in result {
    sums_up(declared, labels[index], fitting[index], finding)
      and finding.old_reference == (old old_references)[index]
  }

  var findings = List<Finding>()
  for index, old_reference in take old_references {
    findings.push(finding_for(declared, labels[index], fitting[index], lines[index], old_reference))
  }

  findings
}

// Sums up the steps that the fitting readings take at one label.
fn finding_for(
  declared: Scheme,
  label: Label,
  found: [Step],
  line: Int,
  take old_reference: Text?,
) -> Finding {
  claim sums_up(declared, label, found, result) and result.old_reference == old old_reference

  is_in_scheme = not label.places.is_empty()
  Finding {
    line,
    references: if is_in_scheme { said_once_each(declared, found) } else { [] },
    may_be_text: is_in_scheme and found.any(step => step.to.is_text),
    old_reference,
    order: order_of(found),
    missing_before: found.map(step => step.cost.missing).min() else panic("no reading fits"),
  }
}

// Two readings can agree on a reference, and differ only in how they got there.
fn said_once_each(declared: Scheme, found: [Step]) -> List<Text> {
  claim says_each(declared, found, result)

  var references = List<Text>()
  for step in found {
    if not step.to.is_text { references.push_unique(declared.say(step.to.reference)) }
  }

  references
}

fn order_of(found: [Step]) -> Order {
  count = found.count(step => step.cost.out_of_order > 0)
  if count == 0 {
    :in_order
  } else if count == found.size {
    :out_of_order
  } else {
    :maybe_out_of_order
  }
}
