// What a finding has to say of the readings that fit, which findings.stet is proved to follow.
// These call none of its code, so that a slip there can't change both.
import ./findings { Finding }
import ./reading_rules { Reading, fits, state_before }
import ./reference_rules { own_place }
import ./scheme { Scheme }
import ./step_rules { latest_for, starts_again }
import ./steps { Label, Step }

// **No doubt is hidden.** Each paragraph has what each fitting reading makes of it.
pub spec fn hides_no_doubt(
  declared: Scheme,
  labels: [Label],
  extra_deletions: Int,
  findings: [Finding],
) -> Bool {
  findings.size == labels.size and every reading: Reading {
    if fits(labels, reading.steps, extra_deletions) {
      every index, finding in findings {
        labels[index].places.is_empty()
          or if reading.steps[index].to.is_text {
            finding.may_be_text
          } else {
            any reference in finding.references {
              reference == declared.in_words(reading.steps[index].to.reference)
            }
          }
      }
    }
  }
}

// **Nothing is made up.** It has no other reference, and is only text if a fitting reading says so.
pub spec fn makes_nothing_up(
  declared: Scheme,
  labels: [Label],
  extra_deletions: Int,
  findings: [Finding],
) -> Bool {
  findings.size == labels.size and every index, finding in findings {
    (every reference in finding.references {
      any reading: Reading {
        fits(labels, reading.steps, extra_deletions)
          and not reading.steps[index].to.is_text
          and declared.in_words(reading.steps[index].to.reference) == reference
      }
    })
      and if finding.may_be_text {
        any reading: Reading {
          fits(labels, reading.steps, extra_deletions) and reading.steps[index].to.is_text
        }
      }
  }
}

// **One reading is chosen.** If just one fits, each paragraph has only what it gives.
pub spec fn chooses_the_only_reading(
  declared: Scheme,
  labels: [Label],
  extra_deletions: Int,
  findings: [Finding],
) -> Bool {
  findings.size == labels.size and every only: Reading {
    if every other: Reading {
      fits(labels, other.steps, extra_deletions) == (other == only)
    } {
      every index, finding in findings {
        labels[index].places.is_empty() or is_only(declared, only.steps[index], finding)
      }
    }
  }
}

pub spec fn is_only(declared: Scheme, step: Step, finding: Finding) -> Bool {
  finding.may_be_text == step.to.is_text
    and if step.to.is_text {
      finding.references.is_empty()
    } else {
      finding.references is [only] and only == declared.in_words(step.to.reference)
    }
}

// **No label out of order is missed.** One is in order just if every fitting reading has it so, and
// out of order just if none does.
pub spec fn misses_no_label_out_of_order(
  labels: [Label],
  extra_deletions: Int,
  findings: [Finding],
) -> Bool {
  findings.size == labels.size and every index, finding in findings {
    is_in_order = every reading: Reading {
      if fits(labels, reading.steps, extra_deletions) {
        reading.steps[index].cost.out_of_order == 0
      }
    }

    is_out_of_order = every reading: Reading {
      if fits(labels, reading.steps, extra_deletions) { reading.steps[index].cost.out_of_order > 0 }
    }

    (finding.order == :in_order) == is_in_order
      and (finding.order == :out_of_order) == is_out_of_order
  }
}

// The gap before a paragraph is the least that a fitting reading has there.
pub spec fn gives_the_least_gaps(
  labels: [Label],
  extra_deletions: Int,
  findings: [Finding],
) -> Bool {
  findings.size == labels.size and every index, finding in findings {
    (every reading: Reading {
      if fits(labels, reading.steps, extra_deletions) {
        finding.missing_before <= reading.steps[index].cost.missing
      }
    })
      and any reading: Reading {
        fits(labels, reading.steps, extra_deletions)
          and finding.missing_before == reading.steps[index].cost.missing
      }
  }
}

// **No list starts again in silence,** in any fitting reading, and that's never told as a gap.
pub spec fn tells_of_each_new_start(
  labels: [Label],
  extra_deletions: Int,
  findings: [Finding],
) -> Bool {
  findings.size == labels.size and every reading: Reading {
    if fits(labels, reading.steps, extra_deletions) {
      every index, finding in findings {
        if is_new_start(labels, reading.steps, index) {
          finding.order != :in_order and finding.missing_before == 0
        }
      }
    }
  }
}

pub spec fn is_new_start(labels: [Label], path: [Step], index: Int) -> Bool {
  own_place(labels, path, index) is some(place)
    and starts_again(latest_for(state_before(path, index), place), place)
}
