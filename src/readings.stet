// Finds the readings that fit a whole sequence of labels. A reading has one step for each label.
//
// There can be exponentially many, so they aren't listed. What a label can do depends only on the
// reference before it. So one pass finds the least cost of reaching each reference, and a pass
// backward finds the least cost of going on from it to the end.
import ./scheme { Place }
import ./steps { Cost, Reference, Step, steps_from }

type Costs = Map<Reference, Cost>

// Returns, for each label, the steps that the fitting readings take there. A reading fits if no
// other has fewer labels out of order, or as many with over `extra_deletions` fewer missing.
pub fn fitting_steps(labels: [List<Place>], extra_deletions: u32) -> List<List<Step>> {
  reached = costs_from_start(labels)
  best = least(reached[labels.size])
  limit = best.plus(Cost { missing: extra_deletions })

  var remaining = Costs()
  for reference, _ in reached[labels.size] { remaining[reference] = Cost {} }

  var fitting = List.filled(labels.size, List<Step>())
  for index in reverse 0..labels.size {
    (before, found) = look_back(reached[index], labels[index], remaining, limit)
    remaining = before
    fitting[index] = found
  }

  fitting
}

// Returns the least cost of each reference that can come before each label, and after the last.
fn costs_from_start(labels: [List<Place>]) -> List<Costs> {
  var start = Costs()
  start[Reference()] = Cost {}

  var reached: List<Costs> = [start]
  for index, places in labels { reached.push(look_ahead(reached[index], places)) }
  reached
}

fn look_ahead(reached: Costs, places: [Place]) -> Costs {
  var next = Costs()
  for from, spent in reached {
    for step in steps_from(from, places) { keep_least(edit next, step.to, spent.plus(step.cost)) }
  }

  next
}

// Goes back over one label, given the cost of finishing from each reference after it. Returns the
// same for the references before it, and the steps that are part of a reading within the limit.
fn look_back(
  reached: Costs,
  places: [Place],
  remaining: Costs,
  limit: Cost,
) -> (Costs, List<Step>) {
  var before = Costs(), found = List<Step>()
  for from, spent in reached {
    if not spent.is_at_most(limit) { continue }
    for step in steps_from(from, places) {
      rest = remaining.get(step.to) else continue
      to_finish = step.cost.plus(rest)
      if spent.plus(to_finish).is_at_most(limit) {
        keep_least(edit before, from, to_finish)
        found.push_unique(step)
      }
    }
  }

  (before, found)
}

fn keep_least(edit costs: Costs, reference: Reference, cost: Cost) {
  if costs.get(reference) is some(known) and known.is_at_most(cost) { return }
  costs[reference] = cost
}

fn least(costs: Costs) -> Cost {
  var best: Cost? = none
  for _, cost in costs {
    if best is some(known) and known.is_at_most(cost) { continue }
    best = cost
  }

  best else panic("every label has at least one step")
}
