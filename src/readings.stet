// Finds the readings that fit a whole sequence of labels. A reading has one step for each label.
//
// There can be exponentially many, so they aren't listed. What a label can do depends only on the
// reference before it. So one pass finds the least cost of reaching each reference, and a pass
// backward finds the least cost of going on from it to the end.
import ./scheme { Place }
import ./steps { Cost, Reference, Step, steps_from }

part proofs/readings

type Costs = Map<Reference, Cost>

pub spec data Reading { steps: List<Step> }

// A cost with no limit on its size.
pub spec data Total { out_of_order: Int, missing: Int }

pub spec fn total(path: [Step]) -> Total {
  Total {
    out_of_order: path.sum(step => step.cost.out_of_order),
    missing: path.sum(step => step.cost.missing),
  }
}

pub spec fn options(from: Reference, places: List<Place>) -> [Step] {
  opaque
  if steps_from(from, places) returns all { return all }
  []
}

pub spec fn reference_before(path: [Step], index: Int) -> Reference {
  if 0 < index <= path.size { path[index - 1].to } else { [] }
}

// Each step is one way to read its label, given the step before.
pub spec fn reads(labels: [List<Place>], path: [Step]) -> Bool {
  path.size == labels.size and every index in 0..path.size {
    options(reference_before(path, index), labels[index]).has(path[index])
  }
}

pub spec fn is_within(cost: Total, other: Total, extra_deletions: Int) -> Bool {
  cost.out_of_order < other.out_of_order
    or (cost.out_of_order == other.out_of_order and cost.missing <= other.missing + extra_deletions)
}

// A reading fits if no other has fewer labels out of order, or has as many and needs more than
// `extra_deletions` fewer missing paragraphs.
pub spec fn fits(labels: [List<Place>], path: [Step], extra_deletions: Int) -> Bool {
  reads(labels, path) and every other: Reading {
    if reads(labels, other.steps) { is_within(total(path), total(other.steps), extra_deletions) }
  }
}

// Returns, for each label, the steps that the fitting readings take there.
pub fn fitting_steps(labels: [List<Place>], extra_deletions: u32) -> List<List<Step>> {
  claim result.size == labels.size

  // **No doubt is hidden.** Every step of every reading that fits is there.
  claim every reading: Reading {
    if fits(labels, reading.steps, extra_deletions) {
      every index in 0..labels.size { result[index].has(reading.steps[index]) }
    }
  }

  // **Nothing is made up.** Every step that's there belongs to a whole reading that fits.
  claim every index in 0..labels.size {
    every step in result[index] {
      any reading: Reading {
        fits(labels, reading.steps, extra_deletions) and reading.steps[index] == step
      }
    }
  }

  // Some reading always fits.
  claim any reading: Reading { fits(labels, reading.steps, extra_deletions) }

  reached = costs_from_start(labels)
  best = least(reached[labels.size])
  limit = best.plus(Cost { missing: extra_deletions })
  (remaining, fitting) = costs_to_end(labels, reached, limit)
  proof search_is_exact(labels, reached, remaining, fitting, best, limit, extra_deletions)
  fitting
}

// Returns the least cost of each reference that can come before each label, and after the last.
fn costs_from_start(labels: [List<Place>]) -> List<Costs> {
  claim is_forward_pass(labels, result)

  var start = Costs()
  start[Reference()] = Cost {}

  var reached: List<Costs> = [start]
  for index, places in labels { reached.push(look_ahead(reached[index], places)) }

  reached
}

// Returns the least cost of finishing from each reference, and each label's steps. Both leave out
// what's in no reading within the limit.
fn costs_to_end(
  labels: [List<Place>],
  reached: [Costs],
  limit: Cost,
) -> (List<Costs>, List<List<Step>>) {
  require reached.size == labels.size + 1
  claim is_backward_pass(labels, reached, limit, result.0, result.1)

  var remaining = List.filled(reached.size, Costs())
  remaining[labels.size] = at_end(reached[labels.size])

  var fitting = List.filled(labels.size, List<Step>())
  for index in reverse 0..labels.size {
    (before, found) = look_back(reached[index], labels[index], remaining[index + 1], limit)
    remaining[index] = before
    fitting[index] = found
  }

  (remaining, fitting)
}

fn at_end(reached: Costs) -> Costs {
  claim is_end(reached, result)

  var remaining = Costs()
  for reference, _ in reached { remaining[reference] = Cost {} }
  remaining
}

fn look_ahead(reached: Costs, places: List<Place>) -> Costs {
  claim is_next(reached, places, result)

  var next = Costs()
  for from, spent in reached {
    for step in steps_from(from, places) { keep_least(edit next, step.to, spent.plus(step.cost)) }
  }

  next
}

// Goes back over one label, given the cost of finishing from each reference after it. Returns the
// same for the references before it, and the steps that are part of a reading within the limit.
fn look_back(
  reached: Costs,
  places: List<Place>,
  remaining: Costs,
  limit: Cost,
) -> (Costs, List<Step>) {
  claim is_previous(reached, places, remaining, limit, result.0, result.1)

  var before = Costs(), found = List<Step>()
  for from, spent in reached {
    invariant is_sound(reached, places, remaining, limit, before, found)
    invariant every done, cost in reached {
      _rest.has(done)
        or keeps_all(done, cost, options(done, places), remaining, limit, before, found)
    }

    if not spent.is_at_most(limit) { continue }
    spec earlier = before
    spec found_earlier = found
    choices = steps_from(from, places)
    prove choices == options(from, places)
    for at, step in choices {
      invariant is_sound(reached, places, remaining, limit, before, found)
      invariant every other: Reference { other == from or before.get(other) == earlier.get(other) }
      invariant every kept in found_earlier { found.has(kept) }
      invariant keeps_all(from, spent, choices[..at], remaining, limit, before, found)

      rest = remaining.get(step.to) else continue
      to_finish = step.cost.plus(rest)
      if spent.plus(to_finish).is_at_most(limit) {
        keep_least(edit before, from, to_finish)
        found.push_unique(step)
      }
    }
  }

  (before, found)
}

fn keep_least(edit costs: Costs, reference: Reference, cost: Cost) {
  if costs.get(reference) is some(known) and known.is_at_most(cost) { return }
  costs[reference] = cost
}

fn least(costs: Costs) -> Cost {
  claim is_least(costs, result)

  costs.values().min_by(cost => (cost.out_of_order, cost.missing))
    else panic("every label has at least one step")
}
