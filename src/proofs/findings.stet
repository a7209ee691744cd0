// Why the findings follow their rules. Each sums up the steps that fitting readings take there.
part of findings

spec fn sums_up(declared: Scheme, label: Label, found: [Step], finding: Finding) -> Bool {
  sums_up_costs(found, finding)
    and if label.places.is_empty() {
      finding.references.is_empty() and not finding.may_be_text
    } else {
      says_each(declared, found, finding.references)
        and finding.may_be_text == any step in found { step.to.is_text }
    }
}

spec fn sums_up_costs(found: [Step], finding: Finding) -> Bool {
  (finding.order == :in_order) == (every step in found { step.cost.out_of_order == 0 })
    and (finding.order == :out_of_order) == (every step in found { step.cost.out_of_order > 0 })
    and (every step in found { finding.missing_before <= step.cost.missing })
    and any step in found { finding.missing_before == step.cost.missing }
}

spec fn says_each(declared: Scheme, found: [Step], references: [Text]) -> Bool {
  (every step in found {
    step.to.is_text
      or any reference in references { reference == declared.in_words(step.to.reference) }
  })
    and (every reference in references {
      any step in found {
        not step.to.is_text and declared.in_words(step.to.reference) == reference
      }
    })
    and has_no_repeats(references)
}

spec fn has_no_repeats(references: [Text]) -> Bool {
  every i in 0..references.size {
    every j in 0..i { references[i] != references[j] }
  }
}

proof fn one_reading_is_chosen(
  declared: Scheme,
  labels: [Label],
  extra_deletions: Int,
  findings: [Finding],
) {
  require hides_no_doubt(declared, labels, extra_deletions, findings)
  require makes_nothing_up(declared, labels, extra_deletions, findings)
  require every finding in findings { has_no_repeats(finding.references) }
  claim chooses_the_only_reading(declared, labels, extra_deletions, findings)
}

proof fn new_starts_are_out_of_order(labels: [Label], extra_deletions: Int, findings: [Finding]) {
  require misses_no_label_out_of_order(labels, extra_deletions, findings)
  require gives_the_least_gaps(labels, extra_deletions, findings)
  claim tells_of_each_new_start(labels, extra_deletions, findings)

  prove every reading: Reading {
    if fits(labels, reading.steps, extra_deletions) {
      every index in 0..labels.size {
        if is_new_start(labels, reading.steps, index) {
          reading.steps[index].cost == Cost { out_of_order: 1 }
        }
      }
    }
  } by {
    prove every index in 0..labels.size {
      if is_new_start(labels, reading.steps, index) {
        reading.steps[index].cost == Cost { out_of_order: 1 }
      }
    } by {
      starting_again_is_out_of_order(
        state_before(reading.steps, index),
        labels[index],
        reading.steps[index],
      )
    }
  }
}
