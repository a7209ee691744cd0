// The least that it can cost to finish a reading from each state. The search needs that to drop a
// state early, as it has to where wrapped lines mention attachments of several words.
//
// A state remembers the latest attachment of each word, so such mentions multiply the states. Its
// outline forgets most of those words, and takes the next heading of each to be free. So there are
// few outlines, and finishing from a state never costs less than from its outline. Which words are
// forgotten only affects the speed.
import ./reading_rules { is_within, reads, state_before, total }
import ./scheme { Place }
import ./step_rules { Total, counts, exact, is_step, is_step_to, latest_for, remembered, weight_at }
import ./steps { Cost, Label, State, Step, remember, steps_from }

part proofs/floors

pub type Floors { layers: List<Layer> }  // one for the start, and one for after each label

data Layer { attachments: Frozen<Attachments>, floors: Map<State, Cost> = Map() }

// These decide which words an outline forgets. One is sure if its line can't be running text.
data Attachments {
  mentions: List<Place>,         // those that aren't sure, since the last sure one of their word
  clashing: Frozen<Set<Place>>,  // every sure one whose word's next is out of order
}

// Using floors takes about as long as this many passes over the outlines.
const passes = 4.0

// Estimates whether the states outnumber their outlines by enough to pay for the floors.
pub fn are_worthwhile(labels: [Label]) -> Bool {
  var states = 0.0, outlines = 0.0
  for attachments in attachments_at_each(labels) {
    var choices = 1.0
    for _, of_word in attachments.mentions.group_by(place => place.level) {
      choices *= F64(1 + of_word.size)
    }

    states += choices
    outlines += F64(1 + attachments.mentions.size)
  }

  states > passes * outlines
}

pub fn Floors.new(labels: [Label]) -> Floors {
  claim result.are_for(labels)

  var layers = outlines_reached(labels)
  for index in reverse 0..labels.size {
    invariant every done in index..labels.size {
      are_below(layers[done].floors, labels[done], layers[done + 1].floors)
    }

    layers[index].floors = floors_before(layers[index].floors, labels[index], layers[index + 1])
  }

  Floors { layers }
}

// No reading that's in this state after `index` labels can finish for less.
pub fn Floors.at(self, index: Int, state: State) -> Cost {
  claim @give(index, state, result)

  @layers[index].floor(state)
}

// **No reading beats a floor.**
pub proof fn no_reading_beats_a_floor(
  floors: Floors,
  labels: [Label],
  path: [Step],
  index: Int,
  floor: Cost,
) {
  require floors.are_for(labels), reads(labels, path), 0 <= index <= labels.size
  require floors.give(index, state_before(path, index), floor)
  claim is_within(exact(floor), total(path[index..]), 0)

  floors_bound_the_rest(floors.layers, labels, path, index)
}

pub spec fn Floors.are_for(self, labels: [Label]) -> Bool { are_layers_for(@layers, labels) }

pub spec fn Floors.give(self, index: Int, state: State, floor: Cost) -> Bool {
  @layers.get(index) is some(layer) and gives(layer.floors, state, floor)
}

// No cost at all is a floor for any state, so the answers don't depend on which outlines were
// found.
fn Layer.floor(self, state: State) -> Cost {
  claim gives(@floors, state, result)

  @floors.get(outline(state, @attachments)) else Cost {}
}

// Each has a floor of nothing, so far.
fn outlines_reached(labels: [Label]) -> List<Layer> {
  claim result.size == labels.size + 1
  claim every layer in result {
    every _, floor in layer.floors { floor == Cost {} }
  }

  var layers: List<Layer> = attachments_at_each(labels).map(attachments => Layer { attachments })
  layers[0].floors[State {}] = Cost {}
  for index, label in labels {
    var next = Map<State, Cost>()
    for from, _ in layers[index].floors {
      for step in rough_steps(from, label) {
        next[outline(step.to, layers[index + 1].attachments)] = Cost {}
      }
    }

    layers[index + 1].floors = next
  }

  layers
}

fn floors_before(outlines: Map<State, Cost>, label: Label, after: Layer) -> Map<State, Cost> {
  claim are_below(result, label, after.floors)

  var floors = Map<State, Cost>()
  for from, _ in outlines { floors[from] = floor_before(from, label, after) }
  floors
}

fn floor_before(from: State, label: Label, after: Layer) -> Cost {
  claim is_below(from, result, label, after.floors)

  costs = rough_steps(from, label).map(step => step.weight.plus(after.floor(step.to)))
  costs.min() else panic("every label has at least one step")
}

// An outline can't tell what a forgotten word's next heading costs, so it may also be free.
fn rough_steps(from: State, label: Label) -> List<Step> {
  claim every state: State {
    every step: Step {
      if is_outline(from, state) and is_step(state, label, step) {
        any rough in result { stands_for(rough, step) }
      }
    }
  } by {
    has_rough_step(from, state, label, step, result)
  }

  var found = steps_from(from, label)
  for place in label.places {
    if place.tier == :attachment and not has_word(from.attachments, place) {
      to = State { reference: [place], attachments: remember(from.attachments, place) }
      found.push(Step { to })
    }
  }

  found
}

// Keeping a word adds no outlines if it has no mentions, or the reference names it. Forgetting a
// heading that clashes would hide a label out of order, and leave the floor too low to be of use.
fn outline(state: State, known: Attachments) -> State {
  claim is_outline(result, state)

  clashing = state.attachments.filter(place => known.clashing.has(place))
  forgotten = state.attachments.filter(it => {
    has_word(known.mentions, it)
      and not has_word(state.reference, it)
      and not has_word(clashing, it)
  })

  kept = state.attachments.filter(it => not has_word(forgotten, it))
  prove forgets_only(kept, state.attachments) by {
    whole_words_are_forgotten(state.attachments, forgotten)
  }

  State { ..state, attachments: Frozen.of(kept) }
}

fn has_word(places: [Place], heading: Place) -> Bool {
  places.any(place => place.level == heading.level)
}

// Returns them as they stand at the start, and after each label.
fn attachments_at_each(labels: [Label]) -> List<Frozen<Attachments>> {
  claim result.size == labels.size + 1

  var latest = Frozen.of(Attachments { mentions: [], clashing: clashing_attachments(labels) })
  var all: List<Frozen<Attachments>> = [latest]
  for label in labels {
    if attachment_of(label) is some(heading) {
      latest.edit_value(attachments => {
        if label.setting == :fresh_line {
          attachments.mentions.retain(place => place.level != heading.level)
        } else {
          attachments.mentions.push_unique(heading)
        }
      })
    }

    all.push(latest)
  }

  all
}

fn clashing_attachments(labels: [Label]) -> Frozen<Set<Place>> {
  var state = State {}, clashing = Set<Place>()
  for label in labels {
    if label.setting == :fresh_line and attachment_of(label) is some(heading) {
      step = steps_from(state, label)[0]
      if step.weight.out_of_order > 0 {
        clashing.extend(state.attachments.filter(place => place.level == heading.level))
      }

      state = step.to
    }
  }

  Frozen.of(clashing)
}

fn attachment_of(label: Label) -> Place? {
  label.places.first_where(place => place.tier == :attachment)
}
