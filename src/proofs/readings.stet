// Why the search is exact. Each pass keeps a local rule between one label's costs and the next's.
// By induction, no reading beats those costs, and some reading meets each of them.
part of readings

spec fn add(a: Total, b: Total) -> Total {
  Total { out_of_order: a.out_of_order + b.out_of_order, missing: a.missing + b.missing }
}

spec fn both(a: Cost, b: Cost) -> Total { add(exact(a), exact(b)) }

spec fn has_at_most(costs: Costs, state: State, bound: Total) -> Bool {
  costs.get(state) is some(cost) and is_within(exact(cost), bound, 0)
}

spec fn is_least(costs: Costs, best: Cost) -> Bool {
  (any _, cost in costs { cost == best })
    and every _, cost in costs { is_within(exact(best), exact(cost), 0) }
}

// The forward pass.

spec fn is_start(costs: Costs) -> Bool {
  costs.get(State {}) == Cost {} and every state, _ in costs { state == State {} }
}

spec fn leads_to(from: State, spent: Cost, label: Label, to: State, cost: Cost) -> Bool {
  any step: Step {
    is_step(from, label, step) and step.to == to and exact(cost) == both(spent, step.weight)
  }
}

spec fn reaches_all(from: State, spent: Cost, label: Label, next: Costs) -> Bool {
  every step: Step {
    if is_step(from, label, step) { has_at_most(next, step.to, both(spent, step.weight)) }
  }
}

spec fn is_reached(reached: Costs, label: Label, next: Costs) -> Bool {
  every to, cost in next {
    any from, spent in reached { leads_to(from, spent, label, to, cost) }
  }
}

spec fn is_next(reached: Costs, label: Label, next: Costs) -> Bool {
  opaque
  is_reached(reached, label, next)
    and every from, spent in reached { reaches_all(from, spent, label, next) }
}

spec fn is_under_ceiling(bounds: Bounds?, cost: Total) -> Bool {
  if bounds is some(known) { is_within(cost, exact(known.ceiling), 0) } else { true }
}

spec fn is_hopeless(bounds: Bounds?, index: Int, state: State, spent: Total) -> Bool {
  bounds is some(known) and any floor: Cost {
    known.floors.give(index, state, floor)
      and not is_under_ceiling(bounds, add(spent, exact(floor)))
  }
}

spec fn is_next_in_bounds(
  reached: Costs,
  label: Label,
  next: Costs,
  bounds: Bounds?,
  index: Int,
) -> Bool {
  opaque
  is_reached(reached, label, next) and every from, spent in reached {
    every step: Step {
      if is_step(from, label, step) {
        has_at_most(next, step.to, both(spent, step.weight))
          or is_hopeless(bounds, index, step.to, both(spent, step.weight))
      }
    }
  }
}

spec fn drops_only_hopeless(next: Costs, kept: Costs, bounds: Bounds?, index: Int) -> Bool {
  (every state, spent in kept { next.get(state) == spent }) and every state, spent in next {
    kept.get(state) == spent or is_hopeless(bounds, index, state, exact(spent))
  }
}

proof fn stays_in_bounds(
  reached: Costs,
  label: Label,
  next: Costs,
  kept: Costs,
  bounds: Bounds?,
  index: Int,
) {
  require is_next(reached, label, next), drops_only_hopeless(next, kept, bounds, index)
  claim is_next_in_bounds(reached, label, kept, bounds, index)

  prove every from, spent in reached {
    every step: Step {
      if is_step(from, label, step) {
        has_at_most(kept, step.to, both(spent, step.weight))
          or is_hopeless(bounds, index, step.to, both(spent, step.weight))
      }
    }
  } by {
    prove has_at_most(next, step.to, both(spent, step.weight))
  }
}

spec fn is_forward_pass(labels: [Label], bounds: Bounds?, reached: [Costs]) -> Bool {
  reached.size == labels.size + 1 and is_start(reached[0]) and every index in 0..labels.size {
    is_next_in_bounds(reached[index], labels[index], reached[index + 1], bounds, index + 1)
  }
}

// The backward pass.

spec fn is_end(reached: Costs, remaining: Costs) -> Bool {
  (every state, _ in reached { remaining.has(state) })
    and every _, cost in remaining { cost == Cost {} }
}

spec fn can_finish(spent: Cost, step: Step, remaining: Costs, limit: Cost) -> Bool {
  remaining.get(step.to) is some(rest)
    and is_within(add(exact(spent), both(step.weight, rest)), exact(limit), 0)
}

spec fn is_kept(from: State, step: Step, remaining: Costs, before: Costs, found: [Step]) -> Bool {
  found.has(step)
    and remaining.get(step.to) is some(rest)
    and has_at_most(before, from, both(step.weight, rest))
}

spec fn finishes_for(from: State, label: Label, remaining: Costs, cost: Cost) -> Bool {
  any step: Step {
    is_step(from, label, step)
      and remaining.get(step.to) is some(rest)
      and exact(cost) == both(step.weight, rest)
  }
}

spec fn keeps_all(
  from: State,
  spent: Cost,
  label: Label,
  remaining: Costs,
  limit: Cost,
  before: Costs,
  found: [Step],
) -> Bool {
  every step: Step {
    if is_step(from, label, step) and can_finish(spent, step, remaining, limit) {
      is_kept(from, step, remaining, before, found)
    }
  }
}

spec fn is_sound(
  reached: Costs,
  label: Label,
  remaining: Costs,
  limit: Cost,
  before: Costs,
  found: [Step],
) -> Bool {
  (every from, cost in before { finishes_for(from, label, remaining, cost) })
    and every step in found {
      any from, spent in reached {
        is_step(from, label, step) and can_finish(spent, step, remaining, limit)
      }
    }
}

spec fn is_previous(
  reached: Costs,
  label: Label,
  remaining: Costs,
  limit: Cost,
  before: Costs,
  found: [Step],
) -> Bool {
  opaque
  is_sound(reached, label, remaining, limit, before, found) and every from, spent in reached {
    keeps_all(from, spent, label, remaining, limit, before, found)
  }
}

spec fn is_backward_pass(
  labels: [Label],
  reached: [Costs],
  limit: Cost,
  remaining: [Costs],
  fitting: [List<Step>],
) -> Bool {
  reached.size == labels.size + 1
    and remaining.size == reached.size
    and fitting.size == labels.size
    and is_end(reached[labels.size], remaining[labels.size])
    and every index in 0..labels.size {
      is_previous(
        reached[index],
        labels[index],
        remaining[index + 1],
        limit,
        remaining[index],
        fitting[index],
      )
    }
}

// No reading that's under the ceiling beats the costs, or is ever dropped.

spec fn has_true_floors(labels: [Label], bounds: Bounds?) -> Bool {
  if bounds is some(known) { known.floors.are_for(labels) } else { true }
}

proof fn is_never_hopeless(
  labels: [Label],
  bounds: Bounds?,
  path: [Step],
  index: Int,
  spent: Total,
) {
  require has_true_floors(labels, bounds), reads(labels, path), 0 <= index <= labels.size
  require is_under_ceiling(bounds, total(path)), is_within(spent, total(path[..index]), 0)
  claim not is_hopeless(bounds, index, state_before(path, index), spent)

  if bounds is some(known) {
    prove every floor: Cost {
      if known.floors.give(index, state_before(path, index), floor) {
        is_under_ceiling(bounds, add(spent, exact(floor)))
      }
    } by {
      no_reading_beats_a_floor(known.floors, labels, path, index, floor)
    }
  }
}

proof fn start_is_bounded(
  labels: [Label],
  bounds: Bounds?,
  reached: [Costs],
  path: [Step],
  index: Int,
) {
  require is_forward_pass(labels, bounds, reached), reads(labels, path), 0 <= index <= labels.size
  require has_true_floors(labels, bounds), is_under_ceiling(bounds, total(path))
  claim has_at_most(reached[index], state_before(path, index), total(path[..index]))
  decreases index

  if index > 0 {
    start_is_bounded(labels, bounds, reached, path, index - 1)
    prove is_next_in_bounds(reached[index - 1], labels[index - 1], reached[index], bounds, index)
    prove is_step(state_before(path, index - 1), labels[index - 1], path[index - 1])
    prove total(path[..index]) == add(total(path[..index - 1]), exact(path[index - 1].weight))
    spent = reached[index - 1][state_before(path, index - 1)]
    is_never_hopeless(labels, bounds, path, index, both(spent, path[index - 1].weight))
  }
}

proof fn end_is_bounded(
  labels: [Label],
  bounds: Bounds?,
  reached: [Costs],
  limit: Cost,
  remaining: [Costs],
  fitting: [List<Step>],
  path: [Step],
  index: Int,
) {
  require is_forward_pass(labels, bounds, reached),
    is_backward_pass(labels, reached, limit, remaining, fitting)
  require reads(labels, path), is_within(total(path), exact(limit), 0), 0 <= index <= labels.size
  require has_true_floors(labels, bounds), is_under_ceiling(bounds, total(path))
  claim has_at_most(remaining[index], state_before(path, index), total(path[index..]))
  claim if index < labels.size { fitting[index].has(path[index]) }
  decreases labels.size - index

  start_is_bounded(labels, bounds, reached, path, index)
  if index < labels.size {
    end_is_bounded(labels, bounds, reached, limit, remaining, fitting, path, index + 1)
    from = state_before(path, index)
    prove can_finish(reached[index][from], path[index], remaining[index + 1], limit)
    prove is_kept(from, path[index], remaining[index + 1], remaining[index], fitting[index])
  }
}

// Some reading meets each cost.

spec fn is_start_of(labels: [Label], path: [Step], index: Int, to: State, cost: Total) -> Bool {
  0 <= index <= labels.size
    and reads(labels[..index], path)
    and state_before(path, index) == to
    and total(path) == cost
}

proof fn one_more_step(
  labels: [Label],
  path: [Step],
  index: Int,
  from: State,
  cost: Total,
  step: Step,
) {
  require is_start_of(labels, path, index, from, cost), index < labels.size
  require is_step(from, labels[index], step)
  claim is_start_of(labels, path + [step], index + 1, step.to, add(cost, exact(step.weight)))
}

spec fn is_reachable(labels: [Label], index: Int, to: State, cost: Total) -> Bool {
  any start: Reading { is_start_of(labels, start.steps, index, to, cost) }
}

proof fn shows_reachable(labels: [Label], start: Reading, index: Int, to: State, cost: Total) {
  require is_start_of(labels, start.steps, index, to, cost)
  claim is_reachable(labels, index, to, cost)
}

proof fn reach_further(labels: [Label], index: Int, from: State, cost: Total, step: Step) {
  require is_reachable(labels, index, from, cost), 0 <= index < labels.size
  require is_step(from, labels[index], step)
  claim is_reachable(labels, index + 1, step.to, add(cost, exact(step.weight)))

  further = add(cost, exact(step.weight))
  prove every start: Reading {
    if is_start_of(labels, start.steps, index, from, cost) {
      is_reachable(labels, index + 1, step.to, further)
    }
  } by {
    one_more_step(labels, start.steps, index, from, cost, step)
  }
}

spec fn are_reachable(labels: [Label], index: Int, reached: Costs) -> Bool {
  every to, cost in reached { is_reachable(labels, index, to, exact(cost)) }
}

proof fn next_is_met(labels: [Label], index: Int, reached: Costs, next: Costs) {
  require 0 <= index < labels.size, are_reachable(labels, index, reached)
  require is_reached(reached, labels[index], next)
  claim are_reachable(labels, index + 1, next)

  prove every from, spent in reached {
    every step: Step {
      if is_step(from, labels[index], step) {
        is_reachable(labels, index + 1, step.to, both(spent, step.weight))
      }
    }
  } by {
    reach_further(labels, index, from, exact(spent), step)
  }
}

proof fn start_is_met(labels: [Label], bounds: Bounds?, reached: [Costs], index: Int) {
  require is_forward_pass(labels, bounds, reached), 0 <= index <= labels.size
  claim are_reachable(labels, index, reached[index])
  decreases index

  if index == 0 {
    shows_reachable(labels, Reading { steps: [] }, 0, State {}, exact(Cost {}))
  } else {
    start_is_met(labels, bounds, reached, index - 1)
    prove is_next_in_bounds(reached[index - 1], labels[index - 1], reached[index], bounds, index)
    next_is_met(labels, index - 1, reached[index - 1], reached[index])
  }
}

spec fn has_reading(labels: [Label], at: Int, step: Step, bound: Total) -> Bool {
  any whole: Reading {
    reads(labels, whole.steps)
      and 0 <= at < labels.size
      and whole.steps[at] == step
      and is_within(total(whole.steps), bound, 0)
  }
}

// Any start that can be finished within the limit is, whichever of its steps is asked about.
proof fn end_is_met(
  labels: [Label],
  reached: [Costs],
  limit: Cost,
  remaining: [Costs],
  fitting: [List<Step>],
  path: [Step],
  from: State,
  at: Int,
) {
  require is_backward_pass(labels, reached, limit, remaining, fitting)
  require is_start_of(labels, path, path.size, from, total(path)), 0 <= at < path.size
  require remaining[path.size].get(from) is some(rest)
    and is_within(add(total(path), exact(rest)), exact(limit), 0)
  claim has_reading(labels, at, path[at], exact(limit))
  decreases labels.size - path.size

  index = path.size
  if index == labels.size {} else {
    cost = remaining[index][from]
    prove is_previous(
      reached[index],
      labels[index],
      remaining[index + 1],
      limit,
      remaining[index],
      fitting[index],
    )
    prove every step: Step {
      if is_step(from, labels[index], step)
          and remaining[index + 1].get(step.to) is some(after)
          and exact(cost) == both(step.weight, after) {
        has_reading(labels, at, path[at], exact(limit))
      }
    } by {
      end_is_met(labels, reached, limit, remaining, fitting, path + [step], step.to, at)
    }
  }
}

proof fn step_is_met(
  labels: [Label],
  bounds: Bounds?,
  reached: [Costs],
  limit: Cost,
  remaining: [Costs],
  fitting: [List<Step>],
  index: Int,
  step: Step,
) {
  require is_forward_pass(labels, bounds, reached),
    is_backward_pass(labels, reached, limit, remaining, fitting)
  require 0 <= index < labels.size, fitting[index].has(step)
  claim has_reading(labels, index, step, exact(limit))

  start_is_met(labels, bounds, reached, index)
  prove every from, spent in reached[index] {
    if is_step(from, labels[index], step) and can_finish(spent, step, remaining[index + 1], limit) {
      has_reading(labels, index, step, exact(limit))
    }
  } by {
    prove every start: Reading {
      if is_start_of(labels, start.steps, index, from, exact(spent)) {
        has_reading(labels, index, step, exact(limit))
      }
    } by {
      end_is_met(labels, reached, limit, remaining, fitting, start.steps + [step], step.to, index)
    }
  }
}

// The readings that fit are just those within the limit.

// Some reading would still be under the ceiling with the extra deletions.
spec fn has_room(labels: [Label], bounds: Bounds?, extra_deletions: Int) -> Bool {
  bounds is none or any reading: Reading {
    reads(labels, reading.steps) and is_under_ceiling(bounds, add(total(reading.steps), Total {
      out_of_order: 0,
      missing: extra_deletions,
    }))
  }
}

proof fn best_is_least(
  labels: [Label],
  bounds: Bounds?,
  reached: [Costs],
  best: Cost,
  extra_deletions: Int,
) {
  require has_true_floors(labels, bounds),
    has_room(labels, bounds, extra_deletions),
    extra_deletions >= 0
  require is_forward_pass(labels, bounds, reached), is_least(reached[labels.size], best)
  claim every other: Reading {
    if reads(labels, other.steps) { is_within(exact(best), total(other.steps), 0) }
  }

  claim is_under_ceiling(bounds, add(exact(best), Total {
    out_of_order: 0,
    missing: extra_deletions,
  }))

  claim any cheapest: Reading {
    reads(labels, cheapest.steps) and total(cheapest.steps) == exact(best)
  }

  prove every other: Reading {
    if reads(labels, other.steps) and is_under_ceiling(bounds, total(other.steps)) {
      is_within(exact(best), total(other.steps), 0)
    }
  } by {
    start_is_bounded(labels, bounds, reached, other.steps, labels.size)
  }

  prove is_under_ceiling(bounds, add(exact(best), Total {
    out_of_order: 0,
    missing: extra_deletions,
  }))

  start_is_met(labels, bounds, reached, labels.size)
}

proof fn search_is_exact(
  labels: [Label],
  bounds: Bounds?,
  reached: [Costs],
  remaining: [Costs],
  fitting: [List<Step>],
  best: Cost,
  limit: Cost,
  extra_deletions: Int,
) {
  require is_forward_pass(labels, bounds, reached),
    is_backward_pass(labels, reached, limit, remaining, fitting)
  require is_least(reached[labels.size], best), extra_deletions >= 0
  require has_true_floors(labels, bounds), has_room(labels, bounds, extra_deletions)
  require limit.out_of_order == best.out_of_order, limit.missing == best.missing + extra_deletions
  claim every reading: Reading {
    if fits(labels, reading.steps, extra_deletions) {
      every index in 0..labels.size { fitting[index].has(reading.steps[index]) }
    }
  }

  claim every index in 0..labels.size {
    every step in fitting[index] {
      any reading: Reading {
        fits(labels, reading.steps, extra_deletions) and reading.steps[index] == step
      }
    }
  }

  claim any reading: Reading { fits(labels, reading.steps, extra_deletions) }

  best_is_least(labels, bounds, reached, best, extra_deletions)

  prove every reading: Reading {
    if fits(labels, reading.steps, extra_deletions) {
      every index in 0..labels.size { fitting[index].has(reading.steps[index]) }
    }
  } by {
    prove every index in 0..labels.size { fitting[index].has(reading.steps[index]) } by {
      end_is_bounded(labels, bounds, reached, limit, remaining, fitting, reading.steps, index)
    }
  }

  prove every index in 0..labels.size {
    every step in fitting[index] { has_reading(labels, index, step, exact(limit)) }
  } by {
    step_is_met(labels, bounds, reached, limit, remaining, fitting, index, step)
  }
}
