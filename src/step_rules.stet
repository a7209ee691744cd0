// The rules in NOTES.md for reading one label, which steps.stet is proved to follow. They call none
// of its code, so that a slip there can't change both.
import ./labels { Rank }
import ./numbers { Number }
import ./scheme { Place }
import ./steps { Cost, Label, State, Step }

// A cost with no limit on its size.
pub spec data Total { out_of_order: Int, missing: Int }

pub spec fn exact(cost: Cost) -> Total {
  Total { out_of_order: cost.out_of_order, missing: cost.missing }
}

// Says whether `step` is one way to read a label that comes after `from`.
pub spec fn is_step(from: State, label: Label, step: Step) -> Bool {
  opaque
  is_in_text = label.setting == :same_line and from.is_text
  changes_nothing = step.to.reference == from.reference
    and step.to.attachments == from.attachments
    and step.cost == Cost {}
    and step.weight == Cost {}
  if step.to.is_text {
    changes_nothing and (is_in_text or label.setting == :may_be_running_text)
  } else if is_in_text {
    false
  } else if label.places.is_empty() {
    changes_nothing
  } else {
    any place in label.places { is_step_to(from, label, place, step) }
  }
}

pub spec fn is_step_to(from: State, label: Label, place: Place, step: Step) -> Bool {
  not step.to.is_text
    and counts(latest_for(from, place), label, place)
    and step.to.reference == entered(from.reference, place)
    and step.to.attachments == remembered(from.attachments, place)
    and exact(step.cost) == cost_at(latest_for(from, place), place)
    and exact(step.weight) == weight_at(latest_for(from, place), place)
}

// Returns the latest place in each list that this one could continue. An attachment's list goes on
// after it's closed, and no other does.
pub spec fn latest_for(from: State, place: Place) -> [Place] {
  if place.tier == :attachment { from.attachments } else { from.reference }
}

// An attachment takes the place of the last one with its word.
pub spec fn remembered(attachments: [Place], place: Place) -> [Place] {
  if place.tier != :attachment { return attachments }
  attachments.filter(other => other.level < place.level)
    + [place]
    + attachments.filter(other => other.level > place.level)
}

// Nothing holds an attachment. Divisions come next, and then the scheme's levels, each in the
// declared order.
pub spec fn can_hold(outer: Place, inner: Place) -> Bool {
  match inner.tier {
    :attachment => false
    :division =>
      outer.tier == :attachment or (outer.tier == :division and outer.level < inner.level)
    :paragraph => outer.tier != :paragraph or outer.level < inner.level
  }
}

// A paragraph's reference keeps the levels outside its own, and drops the rest.
pub spec fn entered(from: [Place], place: Place) -> [Place] {
  from.filter(outer => can_hold(outer, place)) + [place]
}

// Every meaning of a label counts, except a rare one that's far-fetched and has a commoner rival.
pub spec fn counts(from: [Place], label: Label, place: Place) -> Bool {
  cost = cost_at(from, place)
  is_among_rare = any other in from { other.level == place.level and other.meaning.is_rare }
  not place.meaning.is_rare
    or (every other in label.places { other.meaning.is_rare })
    or (cost.out_of_order == 0 and (cost.missing <= 5 or is_among_rare))
}

// A paragraph continues the list at its level. If there's none it starts one, and each of the
// scheme's levels between it and what it's in is missing too.
pub spec fn cost_at(from: [Place], place: Place) -> Total {
  opaque
  if from.find_where(other => other.level == place.level) is some(at) {
    return cost_in_list(from[at].meaning.position, place.meaning.position)
  }

  if may_start_anywhere(from, place) { return Total { out_of_order: 0, missing: 0 } }
  start = cost_in_list([], place.meaning.position)
  if place.tier != :paragraph { return start }

  outer = from.filter(other => other.tier == :paragraph and other.level < place.level)
  first_free_level = if outer.last() is some(parent) { parent.level + 1 } else { 0 }
  Total { ..start, missing: start.missing + place.level - first_free_level }
}

// Inside a division, a list of inner divisions may, and so may one of digits at the outermost
// level.
pub spec fn may_start_anywhere(from: [Place], place: Place) -> Bool {
  (any outer in from { outer.tier == :division and can_hold(outer, place) })
    and (place.tier == :division or (place.level == 0 and place.is_in_digits))
}

// A list starts again when it goes back to its first label from a later one.
pub spec fn starts_again(from: [Place], place: Place) -> Bool {
  at = from.find_where(other => other.level == place.level) else return false
  first = Rank { number: 1 }
  place.meaning.position == [first]
    and from[at].meaning.position is [rank, ..]
    and (is_ahead(rank, first) or (rank == first and from[at].meaning.position.size > 1))
}

pub spec fn weight_at(from: [Place], place: Place) -> Total {
  opaque
  if starts_again(from, place) {
    Total { out_of_order: 0, missing: 1 }
  } else {
    cost_at(from, place)
  }
}

// Added letters come after all added numbers.
pub spec fn is_ahead(rank: Rank, other: Rank) -> Bool {
  if rank.is_added_letter == other.is_added_letter {
    rank.number > other.number
  } else {
    rank.is_added_letter
  }
}

// A label is in order if it adds to the one before, or is ahead of it where they first differ. Each
// 1 that it's ahead by, there or in a later insertion, is a paragraph, and all but itself are
// missing. Letters and numbers each count from nothing, and a 0 is never missed.
pub spec fn cost_in_list(previous: [Rank], next: [Rank]) -> Total {
  decreases next.size

  rank = next.first() else return Total { out_of_order: 1, missing: 0 }
  paragraphs = next.sum(it => it.number)
  before = previous.first() else return Total { out_of_order: 0, missing: max(paragraphs - 1, 0) }
  if rank == before {
    cost_in_list(previous[1..], next[1..])
  } else if not is_ahead(rank, before) {
    Total { out_of_order: 1, missing: 0 }
  } else if rank.is_added_letter == before.is_added_letter {
    Total { out_of_order: 0, missing: paragraphs - before.number - 1 }
  } else {
    Total { out_of_order: 0, missing: max(paragraphs - 1, 0) }
  }
}

// The rest is what a listener relies on, worded without looking at the rules above.

// A label that repeats the one before, or has a lower number, is out of order. Of two labels, at
// most one can follow the other.
pub proof fn going_back_is_out_of_order(previous: [Rank], next: [Rank]) {
  claim cost_in_list(next, next).out_of_order == 1
  claim if previous is [before, ..]
      and next is [rank, ..]
      and rank.is_added_letter == before.is_added_letter
      and rank.number < before.number {
    cost_in_list(previous, next).out_of_order == 1
  }

  claim cost_in_list(previous, next).out_of_order + cost_in_list(next, previous).out_of_order >= 1
}

// However little it weighs, a list's new start is out of order, with nothing missing.
pub proof fn starting_again_is_out_of_order(from: State, label: Label, step: Step) {
  require is_step(from, label, step), not step.to.is_text, not label.places.is_empty()
  claim if step.to.reference.last() is some(own) and starts_again(latest_for(from, own), own) {
    step.cost == Cost { out_of_order: 1 }
  }
}

// A higher number is in order, with the numbers between them missing, whatever was inserted there.
pub proof fn each_skipped_number_is_missing(previous: [Rank], rank: Rank) {
  claim if previous is [before, ..]
      and before.is_added_letter == rank.is_added_letter
      and rank.number > before.number {
    cost_in_list(previous, [rank])
      == Total { out_of_order: 0, missing: rank.number - before.number - 1 }
  }
}

// Inserted paragraphs leave no gap, as in h, ha, hb and then i. Nor does a list that starts at 0,
// or 4.0 after 4.
pub proof fn an_insertion_leaves_no_gap(base: [Rank], rank: Rank, next_rank: Rank) {
  claim if rank.number <= 1 {
    cost_in_list(base, base + [rank]) == Total { out_of_order: 0, missing: 0 }
  }

  claim if next_rank.is_added_letter == rank.is_added_letter
      and next_rank.number == rank.number + 1 {
    cost_in_list(base + [rank], base + [next_rank]) == Total { out_of_order: 0, missing: 0 }
  }
}

// After any 4.n, 4A leaves no gap and 4B leaves one, but no 4.n can follow either.
pub proof fn added_numbers_come_before_letters(base: [Rank], number: Number, letter: Number) {
  require letter >= 1

  spec pointed = base + [Rank { number }]
  spec lettered = base + [Rank { number: letter, is_added_letter: true }]
  claim cost_in_list(pointed, lettered) == Total { out_of_order: 0, missing: letter - 1 }
  claim cost_in_list(lettered, pointed).out_of_order == 1
}

// A list's first heading leaves no gap, whatever levels it skips. Outside any division, a list that
// starts at a later number always leaves one.
pub proof fn only_a_division_excuses_a_late_start(from: [Place], place: Place, number: Number) {
  require place.meaning.position == [Rank { number }], number >= 1
  require every other in from { other.level != place.level }
  claim if place.tier != :paragraph and number == 1 {
    cost_at(from, place) == Total { out_of_order: 0, missing: 0 }
  }

  claim if (every other in from { other.tier != :division }) {
    cost_at(from, place).missing >= number - 1
  }
}
