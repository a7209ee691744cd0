// How one label takes a reader from one reference to the next, and what that has to assume.
import ./numbers { Number }
import ./scheme { Place }

// A paragraph's own place comes last, after those of the paragraphs that it's inside.
pub type Reference = List<Place>

// What has to be assumed about the document. Any number of missing paragraphs is easier to believe
// than one more label out of order.
pub data Cost { out_of_order: Count = 0, missing: Count = 0 }

pub type Count = Int where it >= 0

pub fn Cost.plus(self, other: Cost) -> Cost {
  Cost { out_of_order: @out_of_order + other.out_of_order, missing: @missing + other.missing }
}

pub fn Cost.is_at_most(self, other: Cost) -> Bool {
  (@out_of_order, @missing) <= (other.out_of_order, other.missing)
}

pub data Step { to: Reference, cost: Cost }

// Without this, a repeated (c) would be item one hundred, with 99 items deleted.
const max_missing_before_rare = 5

// Returns the ways to read a label with these places, in the paragraph after `from`. A label with
// none is read as part of that paragraph.
pub fn steps_from(from: [Place], places: [Place]) -> List<Step> {
  // Every label can be read somehow, so a reading never comes to a dead end.
  claim not result.is_empty()

  // No usual meaning of a label is left untried, and a label is never read as another.
  claim every place in places {
    place.meaning.is_rare or any step in result { step.to.last() == place }
  }

  claim if places.any(place => not place.meaning.is_rare) {
    every step in result { step.to.last() is some(own) and places.has(own) }
  }

  var steps = List<Step>()
  for place in places {
    cost = cost_of(from, place)
    if not is_far_fetched(from, place, cost) { steps.push(Step { to: enter(from, place), cost }) }
  }

  if steps.is_empty() { steps.push(Step { to: from, cost: Cost {} }) }
  steps
}

// A rare meaning counts only in a list that has nearly reached it, or is already among rare ones.
fn is_far_fetched(from: [Place], place: Place, cost: Cost) -> Bool {
  if not place.meaning.is_rare { return false }
  follows_rare = from.any(other => other.level == place.level and other.meaning.is_rare)
  cost.out_of_order > 0 or (cost.missing > max_missing_before_rare and not follows_rare)
}

// Returns the reference of a paragraph at `place` that comes after `from`.
pub fn enter(from: [Place], place: Place) -> Reference {
  var reference = from.filter(outer => outer.level < place.level)
  reference.push(place)
  reference
}

fn cost_of(from: [Place], place: Place) -> Cost {
  if from.first_where(other => other.level == place.level) is some(sibling) {
    return cost_between(sibling.meaning.position, place.meaning.position)
  }

  // It starts a list. Each level that it skips counts as a missing paragraph.
  parent = from.last_where(outer => outer.level < place.level)
  skipped_levels = place.level - (parent?.level else -1) - 1
  cost_between([], place.meaning.position).plus(Cost { missing: skipped_levels })
}

// Compares two positions in one list. From g to ib, the missing ones are h, i and ia.
fn cost_between(previous: [Number], next: [Number]) -> Cost {
  for index, number in next {
    before = previous.get(index) else 0  // h is h's insertion number 0.
    if number < before { break }
    if number > before {
      return Cost { missing: number - before - 1 + next[index + 1..].sum() }
    }
  }

  Cost { out_of_order: 1 }
}
