// What a reference names, in any reading at all. These follow from the rules for one step, so they
// don't depend on the search.
import ./reading_rules { reads, state_before }
import ./scheme { Place, Tier }
import ./step_rules { can_hold, is_step }
import ./steps { Label, Step }

// Returns the place that a reading gives a label, unless that's text or isn't in the scheme.
pub spec fn own_place(labels: [Label], path: [Step], index: Int) -> Place? {
  label = try labels.get(index)
  step = try path.get(index)
  if step.to.is_text or label.places.is_empty() { none } else { step.to.reference.last() }
}

// A paragraph stays open until there's another at its level, or at one outside it, or an
// attachment.
pub spec fn is_open(labels: [Label], path: [Step], opened: Int, index: Int, place: Place) -> Bool {
  own_place(labels, path, opened) == place and every later in opened + 1..index + 1 {
    if own_place(labels, path, later) is some(other) { can_hold(place, other) }
  }
}

// **No paragraph is put inside the wrong one.** In any reading, a reference names just the
// paragraphs that are still open there, from the outermost in, with one at most at each level.
pub proof fn references_name_what_is_open(labels: [Label], path: [Step], index: Int) {
  require reads(labels, path), 0 <= index < path.size

  spec reference = path[index].to.reference
  claim every place: Place {
    reference.has(place)
      == any opened in 0..index + 1 { is_open(labels, path, opened, index, place) }
  }

  claim every inner in 0..reference.size {
    every outer in 0..inner { can_hold(reference[outer], reference[inner]) }
  }

  decreases index

  if index > 0 { references_name_what_is_open(labels, path, index - 1) }
  prove is_step(state_before(path, index), labels[index], path[index])
}

// Says whether no label after `opened`, up to `index`, is read as a heading of this tier.
pub spec fn has_no_later(
  labels: [Label],
  path: [Step],
  opened: Int,
  index: Int,
  tier: Tier,
) -> Bool {
  every later in opened + 1..index + 1 { own_place(labels, path, later)?.tier != tier }
}

// **Nothing leaks into an attachment.** Until the next one, every reference starts with it, and
// names nothing from before its heading.
pub proof fn an_attachment_holds_what_follows(
  labels: [Label],
  path: [Step],
  opened: Int,
  index: Int,
  heading: Place,
) {
  require reads(labels, path), 0 <= opened <= index < path.size
  require own_place(labels, path, opened) == heading, heading.tier == :attachment
  require has_no_later(labels, path, opened, index, :attachment)
  claim path[index].to.reference.first() == heading
  claim every place in path[index].to.reference {
    any at in opened..index + 1 { own_place(labels, path, at) == place }
  }

  decreases index

  if index > opened {
    an_attachment_holds_what_follows(labels, path, opened, index - 1, heading)
  }

  prove is_step(state_before(path, index), labels[index], path[index])
}

// **No paragraph falls out of its division.** Only another heading can close one.
pub proof fn a_division_holds_what_follows(
  labels: [Label],
  path: [Step],
  opened: Int,
  index: Int,
  heading: Place,
) {
  require reads(labels, path), 0 <= opened <= index < path.size
  require own_place(labels, path, opened) == heading, heading.tier == :division
  require has_no_later(labels, path, opened, index, :attachment)
  require has_no_later(labels, path, opened, index, :division)
  claim path[index].to.reference.has(heading)

  references_name_what_is_open(labels, path, index)
}

pub spec fn is_latest_of_its_word(
  labels: [Label],
  path: [Step],
  opened: Int,
  index: Int,
  heading: Place,
) -> Bool {
  own_place(labels, path, opened) == heading
    and heading.tier == :attachment
    and every later in opened + 1..index + 1 {
      if own_place(labels, path, later) is some(other) {
        other.tier != :attachment or other.level != heading.level
      }
    }
}

// **Each word keeps its own list.** An attachment is weighed against the latest one with its word,
// whatever came between them.
pub proof fn each_word_keeps_its_list(labels: [Label], path: [Step], index: Int) {
  require reads(labels, path), 0 <= index < path.size
  claim every heading: Place {
    path[index].to.attachments.has(heading)
      == any opened in 0..index + 1 { is_latest_of_its_word(labels, path, opened, index, heading) }
  }

  decreases index

  if index > 0 { each_word_keeps_its_list(labels, path, index - 1) }
  prove is_step(state_before(path, index), labels[index], path[index])
}
