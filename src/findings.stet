// What's known of each paragraph's reference, beside what the old aid said.
import ./document { Document }
import ./finding_rules { is_old_reference }
import ./guesses
import ./old_aid { Paragraph }
import ./reading_rules { Reading, fits, state_before }
import ./readings
import ./reference_rules { own_place }
import ./scheme { Place, Scheme }
import ./step_rules { latest_for, starts_again }
import ./steps { Label, Step }
import ./wrapping

pub type Order = in_order | maybe_out_of_order | out_of_order

pub data Finding {
  line: Int,
  // Each reference that a fitting reading gives, in words, and whether one takes the label as
  // running text. There's neither if the label isn't in the scheme.
  references: List<Text>,
  may_be_text: Bool,
  old_reference: Text?,
  order: Order,
  missing_before: Int,  // how many paragraphs every fitting reading takes to be missing just before
}

pub fn Finding.is_outside_scheme(self) -> Bool { @references.is_empty() and not @may_be_text }

pub fn Finding.is_in_doubt(self) -> Bool {
  @references.size > (if @may_be_text { 0 } else { 1 })
}

// The old aid took every label for a paragraph's.
pub fn Finding.is_changed(self) -> Bool {
  if @may_be_text { return @references.is_empty() }
  @references is [only] and @old_reference != only
}

// Returns what each paragraph's label could be.
pub fn labels_of(document: Document, declared: Scheme) -> List<Label> {
  claim result.size == document.paragraphs.size
  claim every index, paragraph in document.paragraphs {
    result[index].setting == wrapping.settings(document, declared)[index]
      and if paragraph.heading is some(heading) {
        result[index].places == declared.heading_places(heading.word, paragraph.label)
      } else {
        result[index].places == declared.places(paragraph.label, paragraph.is_bracketed)
      }
  }

  settings = wrapping.settings(document, declared)
  List.filled_by(settings.size, index => {
    paragraph = document.paragraphs[index]
    Label { places: places_of(paragraph, declared), setting: settings[index] }
  })
}

fn places_of(paragraph: Paragraph, declared: Scheme) -> List<Place> {
  if paragraph.heading is some(heading) {
    declared.heading_places(heading.word, paragraph.label)
  } else {
    declared.places(paragraph.label, paragraph.is_bracketed)
  }
}

// Returns a finding for each paragraph, in order.
pub fn examine(document: Document, declared: Scheme, extra_deletions: u32) -> List<Finding> {
  spec placed = labels_of(document, declared)
  claim result.size == document.paragraphs.size
  claim every index, finding in result {
    (finding.references.is_empty() and not finding.may_be_text) == placed[index].places.is_empty()
  }

  // **No doubt is hidden.** Each paragraph has what each fitting reading makes of it.
  claim every reading: Reading {
    if fits(placed, reading.steps, extra_deletions) {
      every index, finding in result {
        placed[index].places.is_empty()
          or if reading.steps[index].to.is_text {
            finding.may_be_text
          } else {
            any reference in finding.references {
              reference == declared.in_words(reading.steps[index].to.reference)
            }
          }
      }
    }
  }

  // **Nothing is made up.** It has no other reference, and is only text if a fitting reading says
  // so.
  claim every index, finding in result {
    every reference in finding.references {
      any reading: Reading {
        fits(placed, reading.steps, extra_deletions)
          and not reading.steps[index].to.is_text
          and declared.in_words(reading.steps[index].to.reference) == reference
      }
    }
  }

  claim every index, finding in result {
    if finding.may_be_text {
      any reading: Reading {
        fits(placed, reading.steps, extra_deletions) and reading.steps[index].to.is_text
      }
    }
  }

  // **One reading is chosen.** If just one fits, each paragraph has only what it gives.
  claim every only: Reading {
    if every other: Reading {
      fits(placed, other.steps, extra_deletions) == (other == only)
    } {
      every index, finding in result {
        placed[index].places.is_empty() or is_only(declared, only.steps[index], finding)
      }
    }
  } by {
    prove every index, finding in result {
      placed[index].places.is_empty() or is_only(declared, only.steps[index], finding)
    } by {
      prove fits(placed, only.steps, extra_deletions)
      prove every reference in finding.references {
        not only.steps[index].to.is_text
          and reference == declared.in_words(only.steps[index].to.reference)
      }

      prove if finding.references.size > 1 { finding.references[0] != finding.references[1] }
    }
  }

  // The old reference comes from the old aid's guesses alone, whatever the readings are.
  claim every index, finding in result {
    is_old_reference(declared, document.paragraphs, placed, index, finding.old_reference)
  }

  // **No guess is forgotten.** Wherever the old aid guessed a level, it gave a reference.
  claim every index, finding in result {
    (finding.old_reference is none) == (document.paragraphs[index].guessed_level is none)
  }

  // **No label out of order is missed.** One is in order just if every fitting reading has it so,
  // and out of order just if none does.
  claim every index, finding in result {
    (finding.order == :in_order) == every reading: Reading {
      if fits(placed, reading.steps, extra_deletions) {
        reading.steps[index].cost.out_of_order == 0
      }
    }
  }

  claim every index, finding in result {
    (finding.order == :out_of_order) == every reading: Reading {
      if fits(placed, reading.steps, extra_deletions) { reading.steps[index].cost.out_of_order > 0 }
    }
  }

  // The gap before a paragraph is the least that a fitting reading has there.
  claim every index, finding in result {
    (every reading: Reading {
      if fits(placed, reading.steps, extra_deletions) {
        finding.missing_before <= reading.steps[index].cost.missing
      }
    })
      and any reading: Reading {
        fits(placed, reading.steps, extra_deletions)
          and finding.missing_before == reading.steps[index].cost.missing
      }
  }

  // **No list starts again in silence,** in any fitting reading, and that's never told as a gap.
  claim every reading: Reading {
    if fits(placed, reading.steps, extra_deletions) {
      every index, finding in result {
        if own_place(placed, reading.steps, index) is some(place)
            and starts_again(latest_for(state_before(reading.steps, index), place), place) {
          finding.order != :in_order and finding.missing_before == 0
        }
      }
    }
  } by {
    prove every index, finding in result {
      if own_place(placed, reading.steps, index) is some(place)
          and starts_again(latest_for(state_before(reading.steps, index), place), place) {
        finding.order != :in_order and finding.missing_before == 0
      }
    } by {
      step_rules.starting_again_is_out_of_order(
        state_before(reading.steps, index),
        placed[index],
        reading.steps[index],
      )
    }
  }

  labels = labels_of(document, declared)
  fitting = readings.fitting_steps(labels, extra_deletions)
  lines = document.line_numbers()
  old_references = guesses.old_references(declared, document.paragraphs, labels)
  spec old_aid_said = old_references

  var findings = List<Finding>()
  for index, old_reference in take old_references {
    invariant findings.size == index
    invariant every done, finding in findings {
      if labels[done].places.is_empty() {
        finding.is_outside_scheme()
      } else {
        says_each(declared, fitting[done], finding.references)
          and finding.may_be_text == fitting[done].any(step => step.to.is_text)
      }
    }

    invariant every done, finding in findings { finding.old_reference == old_aid_said[done] }
    invariant every done, finding in findings { sums_up_costs(fitting[done], finding) }

    found = fitting[index]
    is_in_scheme = not labels[index].places.is_empty()
    findings.push(Finding {
      line: lines[index],
      references: if is_in_scheme { said_once_each(declared, found) } else { [] },
      may_be_text: is_in_scheme and found.any(step => step.to.is_text),
      old_reference,
      order: order_of(found),
      missing_before: found.map(step => step.cost.missing).min() else panic("no reading fits"),
    })
  }

  findings
}

spec fn is_only(declared: Scheme, step: Step, finding: Finding) -> Bool {
  finding.may_be_text == step.to.is_text
    and if step.to.is_text {
      finding.references.is_empty()
    } else {
      finding.references is [only] and only == declared.in_words(step.to.reference)
    }
}

spec fn sums_up_costs(found: [Step], finding: Finding) -> Bool {
  (finding.order == :in_order) == (every step in found { step.cost.out_of_order == 0 })
    and (finding.order == :out_of_order) == (every step in found { step.cost.out_of_order > 0 })
    and (every step in found { finding.missing_before <= step.cost.missing })
    and any step in found { finding.missing_before == step.cost.missing }
}

spec fn says_each(declared: Scheme, found: [Step], references: [Text]) -> Bool {
  (every step in found {
    step.to.is_text
      or any reference in references { reference == declared.in_words(step.to.reference) }
  })
    and (every reference in references {
      any step in found {
        not step.to.is_text and declared.in_words(step.to.reference) == reference
      }
    })
    and every i in 0..references.size {
      every j in 0..i { references[i] != references[j] }
    }
}

// Two readings can agree on a reference, and differ only in how they got there.
fn said_once_each(declared: Scheme, found: [Step]) -> List<Text> {
  claim says_each(declared, found, result)

  var references = List<Text>()
  for step in found {
    if not step.to.is_text { references.push_unique(declared.say(step.to.reference)) }
  }

  references
}

fn order_of(found: [Step]) -> Order {
  count = found.count(step => step.cost.out_of_order > 0)
  if count == 0 {
    :in_order
  } else if count == found.size {
    :out_of_order
  } else {
    :maybe_out_of_order
  }
}
