// Finds the readings that fit a whole sequence of labels.
//
// There can be exponentially many, so they aren't listed. What a label can do depends only on the
// state before it. So one pass finds the least cost of reaching each state, and a pass
// backward finds the least cost of going on from it to the end. A cost here is a sum of weights.
//
// Where there would be too many states, the first pass is pruned. floors.stet gives the least that
// it can cost to finish from each state, and one good reading gives a ceiling on those that fit. A
// state is dropped if its cost so far and its floor together are over that ceiling.
import ./floors { Floors, no_reading_beats_a_floor }
import ./reading_rules { Reading, fits, is_within, reads, state_before, total }
import ./step_rules { Total, exact, is_step }
import ./steps { Cost, Label, State, Step, steps_from }

part proofs/readings

type Costs = Map<State, Cost>

// No reading that fits costs more than the ceiling.
data Bounds { floors: Floors, ceiling: Cost }

// Pruning does more work first, so as to keep fewer states. Only tests choose it for themselves.
pub type Pruning = if_worthwhile | on | off

// How many states are followed from one label to the next, to find a ceiling. Any number gives the
// same steps, though perhaps in another order. With too few, a floor that misleads can leave the
// ceiling too high to prune by. So 16 is a margin that costs little: drawn leases were as quick
// with 1, and about a fifth slower with 64.
const beam_width = 16

// Returns, for each label, the steps that the fitting readings take there.
pub fn fitting_steps(
  labels: [Label],
  extra_deletions: u32,
  pruning: Pruning = :if_worthwhile,
) -> List<List<Step>> {
  claim result.size == labels.size

  // **No doubt is hidden.** Every step of every reading that fits is there.
  claim every reading: Reading {
    if fits(labels, reading.steps, extra_deletions) {
      every index in 0..labels.size { result[index].has(reading.steps[index]) }
    }
  }

  // **Nothing is made up.** Every step that's there belongs to a whole reading that fits.
  claim every index in 0..labels.size {
    every step in result[index] {
      any reading: Reading {
        fits(labels, reading.steps, extra_deletions) and reading.steps[index] == step
      }
    }
  }

  // Some reading always fits.
  claim any reading: Reading { fits(labels, reading.steps, extra_deletions) }

  is_pruned = match pruning {
    :if_worthwhile => floors.are_worthwhile(labels)
    :on => true
    :off => false
  }

  bounds: Bounds? = if is_pruned { bounds_on(labels, extra_deletions) } else { none }
  reached = costs_from_start(labels, bounds)
  best = least(reached[labels.size])
  limit = best.plus(Cost { missing: extra_deletions })
  (remaining, fitting) = costs_to_end(labels, reached, limit)
  proof search_is_exact(labels, bounds, reached, remaining, fitting, best, limit, extra_deletions)
  fitting
}

// The two passes.

fn at_start() -> Costs {
  claim is_start(result)

  var start = Costs()
  start[State {}] = Cost {}
  start
}

// Returns the least cost of each state that can come before each label, and after the last. It
// leaves out those that can't finish within the bounds.
fn costs_from_start(labels: [Label], bounds: Bounds?) -> List<Costs> {
  claim is_forward_pass(labels, bounds, result)

  var reached: List<Costs> = [at_start()]
  for index, label in labels {
    next = look_ahead(reached[index], label)
    spec all = next
    kept = in_bounds(next, bounds, index + 1)
    proof stays_in_bounds(reached[index], label, all, kept, bounds, index + 1)
    reached.push(kept)
  }

  reached
}

// Returns the least cost of finishing from each state, and each label's steps. Both leave out
// what's in no reading within the limit.
fn costs_to_end(labels: [Label], reached: [Costs], limit: Cost) -> (List<Costs>, List<List<Step>>) {
  require reached.size == labels.size + 1
  claim is_backward_pass(labels, reached, limit, result.0, result.1)

  var remaining = List.filled(reached.size, Costs())
  remaining[labels.size] = at_end(reached[labels.size])

  var fitting = List.filled(labels.size, List<Step>())
  for index in reverse 0..labels.size {
    (before, found) = look_back(reached[index], labels[index], remaining[index + 1], limit)
    remaining[index] = before
    fitting[index] = found
  }

  (remaining, fitting)
}

fn at_end(reached: Costs) -> Costs {
  claim is_end(reached, result)

  var remaining = Costs()
  for state, _ in reached { remaining[state] = Cost {} }
  remaining
}

fn look_ahead(reached: Costs, label: Label) -> Costs {
  claim is_next(reached, label, result)

  var next = Costs()
  for from, spent in reached {
    invariant is_reached(reached, label, next)
    invariant every done, cost in reached {
      _rest.has(done) or reaches_all(done, cost, label, next)
    }

    spec earlier = next
    choices = steps_from(from, label)
    for at, step in choices {
      invariant is_reached(reached, label, next)
      invariant every to, cost in earlier { has_at_most(next, to, exact(cost)) }
      invariant every done in choices[..at] { has_at_most(next, done.to, both(spent, done.weight)) }

      keep_least(edit next, step.to, spent.plus(step.weight))
    }
  }

  next
}

// Goes back over one label, given the cost of finishing from each state after it. Returns the
// same for the states before it, and the steps that are part of a reading within the limit.
fn look_back(reached: Costs, label: Label, remaining: Costs, limit: Cost) -> (Costs, List<Step>) {
  claim is_previous(reached, label, remaining, limit, result.0, result.1)

  var before = Costs(), found = Set<Step>()
  for from, spent in reached {
    invariant is_sound(reached, label, remaining, limit, before, found.keys())
    invariant every done, cost in reached {
      _rest.has(done) or keeps_all(done, cost, label, remaining, limit, before, found.keys())
    }

    if spent > limit { continue }
    spec earlier = before
    spec found_earlier = found
    choices = steps_from(from, label)
    for at, step in choices {
      invariant is_sound(reached, label, remaining, limit, before, found.keys())
      invariant every other: State { other == from or before.get(other) == earlier.get(other) }
      invariant every kept in found_earlier { found.has(kept) }
      invariant every done in choices[..at] {
        if can_finish(spent, done, remaining, limit) {
          is_kept(from, done, remaining, before, found.keys())
        }
      }

      rest = remaining.get(step.to) else continue
      to_finish = step.weight.plus(rest)
      if spent.plus(to_finish) <= limit {
        keep_least(edit before, from, to_finish)
        found.add(step)
      }
    }
  }

  (before, found.keys())
}

fn keep_least(edit costs: Costs, state: State, cost: Cost) {
  if costs.get(state) is some(known) and known <= cost { return }
  costs[state] = cost
}

fn least(costs: Costs) -> Cost {
  claim is_least(costs, result)

  costs.values().min() else panic("every label has at least one step")
}

// Pruning.

// Any reading gives a ceiling, and following the most promising states usually finds the best.
fn bounds_on(labels: [Label], extra_deletions: u32) -> Bounds {
  claim result.floors.are_for(labels) and has_room(labels, result, extra_deletions)

  floors = Floors.new(labels)
  var reached = at_start()
  proof shows_reachable(labels, Reading { steps: [] }, 0, State {}, exact(Cost {}))
  for index, label in labels {
    invariant are_reachable(labels, index, reached)

    next = look_ahead(reached, label)
    proof next_is_met(labels, index, reached, next)
    reached = most_promising(next, floors, index + 1)
  }

  Bounds { floors, ceiling: least(reached).plus(Cost { missing: extra_deletions }) }
}

fn most_promising(reached: Costs, floors: Floors, index: Int) -> Costs {
  claim every state, spent in result { reached.get(state) == spent }

  ranked = reached
    .map((state, spent) => (state, spent, spent.plus(floors.at(index, state))))
    .sorted_by(it => it.2)
  Map.of(ranked.first_items(beam_width), it => (it.0, it.1))
}

fn in_bounds(take reached: Costs, bounds: Bounds?, index: Int) -> Costs {
  claim drops_only_hopeless(old reached, result, bounds, index)

  known = bounds else return reached
  var kept = Costs()
  for state, spent in reached {
    invariant every done, cost in kept { reached.get(done) == cost }
    invariant every done, cost in reached {
      _rest.has(done) or kept.get(done) == cost or is_hopeless(bounds, index, done, exact(cost))
    }

    floor = known.floors.at(index, state)
    if spent.plus(floor) <= known.ceiling { kept[state] = spent }
  }

  kept
}
