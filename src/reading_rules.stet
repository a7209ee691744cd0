// What a reading is, and which ones fit. readings.stet is proved to find just those. The rules call
// none of its code, so that a slip there can't change both.
import ./step_rules { Total, is_step }
import ./steps { Label, State, Step }

// It has one step for each label.
pub spec data Reading { steps: List<Step> }

pub spec fn total(path: [Step]) -> Total {
  Total {
    out_of_order: path.sum(step => step.weight.out_of_order),
    missing: path.sum(step => step.weight.missing),
  }
}

pub spec fn state_before(path: [Step], index: Int) -> State {
  if 0 < index <= path.size { path[index - 1].to } else { State {} }
}

// Each step is one way to read its label, given the step before.
pub spec fn reads(labels: [Label], path: [Step]) -> Bool {
  path.size == labels.size and every index in 0..path.size {
    is_step(state_before(path, index), labels[index], path[index])
  }
}

pub spec fn is_within(cost: Total, other: Total, extra_deletions: Int) -> Bool {
  cost.out_of_order < other.out_of_order
    or (cost.out_of_order == other.out_of_order and cost.missing <= other.missing + extra_deletions)
}

// A reading fits if no other has fewer labels out of order, or has as many and needs more than
// `extra_deletions` fewer missing paragraphs.
pub spec fn fits(labels: [Label], path: [Step], extra_deletions: Int) -> Bool {
  reads(labels, path) and every other: Reading {
    if reads(labels, other.steps) { is_within(total(path), total(other.steps), extra_deletions) }
  }
}
