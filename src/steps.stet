// How one label takes a reader from one reference to the next, and what that has to assume.
import ./labels { Rank }
import ./scheme { Place }
import ./step_rules {
  cost_at, cost_in_list, entered, exact, is_step, is_step_to, counts, latest_for, remembered,
  weight_at,
}
import ./wrapping { Setting }

// A label has no places if it isn't in the scheme.
pub data Label { places: List<Place>, setting: Setting }

// A paragraph's own place comes last, after those of the paragraphs that it's inside.
pub type Reference = List<Place>

// What has to be assumed about the document. Any number of missing paragraphs is easier to believe
// than one more label out of order.
pub data Cost { out_of_order: Count = 0, missing: Count = 0 }

Cost is Ordered  // by its fields, in that order

pub type Count = Int where it >= 0

pub fn Cost.plus(self, other: Cost) -> Cost {
  Cost { out_of_order: @out_of_order + other.out_of_order, missing: @missing + other.missing }
}

// Where a reader is after a label, and whether that label was taken as running text.
pub data State {
  reference: Reference = [],
  // The latest heading of each word, whose list outlasts it. Most steps leave it as it was.
  attachments: Frozen<List<Place>> = Frozen.of([]),
  is_text: Bool = false,
}

// The listener is told of `cost`, while `weight` decides which readings fit. They differ only where
// a list starts again.
pub data Step { to: State, cost: Cost = Cost {}, weight: Cost = Cost {} }

// Without this, a repeated (c) would be item one hundred, with 99 items deleted.
const max_missing_before_rare = 5

// Returns the ways to read a label that comes after `from`.
pub fn steps_from(from: State, label: Label) -> List<Step> {
  // They're just those that the rules allow, with the reference and the cost that the rules give.
  claim every step in result { is_step(from, label, step) }
  claim every step: Step {
    if is_step(from, label, step) { result.has(step) }
  }

  claim (label.setting == :same_line and from.is_text) or every place in label.places {
    if counts(latest_for(from, place), label, place) {
      any step in result { is_step_to(from, label, place, step) }
    }
  }

  // Every label can be read somehow, so a reading never comes to a dead end.
  claim not result.is_empty()

  // Text assumes nothing, and moves no reference.
  claim every step in result {
    if step.to.is_text {
      step.to == State { ..from, is_text: true } and step.cost == Cost {} and step.weight == Cost {}
    }
  }

  // Only a line that may be running text is read as text, and then all its labels are.
  claim match label.setting {
    :fresh_line => every step in result { not step.to.is_text }
    :same_line => every step in result { step.to.is_text == from.is_text }
    :may_be_running_text => any step in result { step.to.is_text }
  }

  // Otherwise no usual meaning of a label is left untried, and a label is never read as another.
  claim (label.setting == :same_line and from.is_text) or every place in label.places {
    place.meaning.is_rare
      or any step in result { not step.to.is_text and step.to.reference.last() == place }
  }

  claim if not label.places.is_empty() {
    every step in result {
      step.to.is_text or (step.to.reference.last() is some(own) and label.places.has(own))
    }
  }

  if label.setting == :same_line and from.is_text { return [as_text(from)] }

  has_common_meaning = label.places.any(place => not place.meaning.is_rare)
  var steps = List<Step>()
  for at, place in label.places {
    // The steps so far are all allowed, and none that's allowed has been left out.
    invariant every step in steps {
      any done in label.places { is_step_to(from, label, done, step) }
    }

    invariant every done in label.places[..at] {
      if counts(latest_for(from, done), label, done) {
        any step in steps { is_step_to(from, label, done, step) }
      }
    }

    latest = if place.tier == :attachment { from.attachments[..] } else { from.reference[..] }
    cost = cost_of(latest, place)
    if not (has_common_meaning and is_far_fetched(latest, place, cost)) {
      to = State {
        reference: enter(from.reference, place),
        attachments: remember(from.attachments, place),
      }

      steps.push(Step { to, cost, weight: weight_of(latest, place, cost) })
    }
  }

  // A label that isn't in the scheme leaves the reference as it was.
  if steps.is_empty() { steps.push(Step { to: State { ..from, is_text: false } }) }

  if label.setting == :may_be_running_text { steps.push(as_text(from)) }
  steps
}

fn as_text(from: State) -> Step { Step { to: State { ..from, is_text: true } } }

// Beside a commoner meaning, a rare one counts only in a list that has nearly reached it, or is
// already among rare ones.
fn is_far_fetched(from: [Place], place: Place, cost: Cost) -> Bool {
  if not place.meaning.is_rare { return false }
  follows_rare = from.any(other => other.level == place.level and other.meaning.is_rare)
  cost.out_of_order > 0 or (cost.missing > max_missing_before_rare and not follows_rare)
}

// Returns the reference of a paragraph at `place` that comes after `from`.
pub fn enter(from: [Place], place: Place) -> Reference {
  claim result == entered(from, place)

  var reference = from.filter(outer => is_outside(outer, place))
  reference.push(place)
  reference
}

fn is_outside(outer: Place, place: Place) -> Bool {
  place.tier != :attachment and (Int(outer.tier), outer.level) < (Int(place.tier), place.level)
}

// They're kept in the declared order, so that readings with the same headings share a state.
pub fn remember(attachments: Frozen<List<Place>>, place: Place) -> Frozen<List<Place>> {
  claim result == remembered(attachments, place)

  if place.tier != :attachment { return attachments }
  var kept = attachments.filter(other => other.level < place.level)
  kept.push(place)
  Frozen.of(kept + attachments.filter(other => other.level > place.level))
}

fn cost_of(from: [Place], place: Place) -> Cost {
  claim exact(result) == cost_at(from, place)

  if from.first_where(other => other.level == place.level) is some(sibling) {
    return cost_between(sibling.meaning.position, place.meaning.position)
  }

  // It starts a list, which needn't be from 1 if its numbering can run on through divisions.
  can_run_on = place.tier == :division or (place.level == 0 and place.is_in_digits)
  if can_run_on and from.any(outer => outer.tier == :division and is_outside(outer, place)) {
    return Cost {}
  }

  start = cost_between([], place.meaning.position)
  if place.tier != :paragraph { return start }

  // Each level of paragraphs that it skips counts as a missing one.
  parent = from.last_where(outer => outer.tier == :paragraph and outer.level < place.level)
  skipped_levels = if parent is some(outer) { place.level - outer.level - 1 } else { place.level }
  start.plus(Cost { missing: skipped_levels })
}

// Lists often start again, as under each of several definitions, so that weighs just one gap.
fn weight_of(from: [Place], place: Place, cost: Cost) -> Cost {
  claim if exact(cost) == cost_at(from, place) { exact(result) == weight_at(from, place) }

  if cost.out_of_order == 0 or not is_first(place) { return cost }
  sibling = from.first_where(other => other.level == place.level) else return cost
  if is_first(sibling) { cost } else { Cost { missing: 1 } }
}

fn is_first(place: Place) -> Bool { place.meaning.position == [Rank { number: 1 }] }

// Compares two positions in one list. From g to ib, the missing ones are h, i and ia.
fn cost_between(previous: [Rank], next: [Rank]) -> Cost {
  claim exact(result) == cost_in_list(previous, next)

  for index, rank in next {
    // The ranks so far are the same in both, so only the rest decide.
    invariant index <= previous.size
    invariant cost_in_list(previous, next) == cost_in_list(previous[index..], next[index..])

    var passed = 0
    if previous.get(index) is some(before) {
      if rank == before { continue }
      if (rank.is_added_letter, rank.number) < (before.is_added_letter, before.number) { break }
      if rank.is_added_letter == before.is_added_letter { passed = before.number }
    }

    // A count may start at 0 or at 1, with nothing missing.
    return Cost { missing: max(next[index..].sum(it => it.number) - passed - 1, 0) }
  }

  Cost { out_of_order: 1 }
}
