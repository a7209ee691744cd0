// Why no reading beats a floor. Whatever step a state can take, its outline has one that weighs no
// more, and leads to an outline of where that step leads.
part of floors

spec fn with_word(attachments: [Place], level: Int) -> [Place] {
  attachments.filter(place => place.level == level)
}

// An outline has forgotten each word, or else remembers just what the state does.
spec fn forgets_only(rough: [Place], attachments: [Place]) -> Bool {
  every level: u32 {
    with_word(rough, level).is_empty() or with_word(rough, level) == with_word(attachments, level)
  }
}

spec fn is_outline(rough: State, state: State) -> Bool {
  rough.reference == state.reference
    and rough.is_text == state.is_text
    and forgets_only(rough.attachments, state.attachments)
}

spec fn stands_for(rough: Step, step: Step) -> Bool {
  is_outline(rough.to, step.to) and is_within(exact(rough.weight), exact(step.weight), 0)
}

proof fn whole_words_are_forgotten(attachments: [Place], forgotten: [Place]) {
  spec kept = attachments.filter(it => not forgotten.any(other => other.level == it.level))
  claim forgets_only(kept, attachments)

  prove every level: u32 {
    with_word(kept, level).is_empty() or with_word(kept, level) == with_word(attachments, level)
  } by {
    one_word_is_forgotten(attachments, forgotten, level)
  }
}

proof fn one_word_is_forgotten(attachments: [Place], forgotten: [Place], level: Int) {
  spec kept = attachments.filter(it => not forgotten.any(other => other.level == it.level))
  claim if forgotten.any(other => other.level == level) {
    with_word(kept, level).is_empty()
  } else {
    with_word(kept, level) == with_word(attachments, level)
  }

  decreases attachments.size

  if attachments.size > 0 {
    one_word_is_forgotten(attachments[..attachments.size - 1], forgotten, level)
  }
}

proof fn remembering_changes_one_word(attachments: [Place], place: Place, level: Int) {
  require place.tier == :attachment
  claim with_word(remembered(attachments, place), level)
    == if level == place.level { [place] } else { with_word(attachments, level) }

  prove with_word(attachments.filter(other => other.level < place.level), level)
    == if level < place.level { with_word(attachments, level) } else { [] }
  prove with_word(attachments.filter(other => other.level > place.level), level)
    == if level > place.level { with_word(attachments, level) } else { [] }
}

proof fn remembering_keeps_an_outline(rough: [Place], attachments: [Place], place: Place) {
  require forgets_only(rough, attachments)
  claim forgets_only(remembered(rough, place), remembered(attachments, place))

  if place.tier == :attachment {
    prove every level: u32 {
      with_word(remembered(rough, place), level).is_empty()
        or with_word(remembered(rough, place), level)
          == with_word(remembered(attachments, place), level)
    } by {
      remembering_changes_one_word(rough, place, level)
    }
  }
}

proof fn only_its_word_is_weighed(attachments: [Place], label: Label, place: Place) {
  require place.tier == :attachment

  spec own = with_word(attachments, place.level)
  claim weight_at(attachments, place) == weight_at(own, place)
  claim counts(attachments, label, place) == counts(own, label, place)

  first_with_word(attachments, place.level)
}

proof fn first_with_word(attachments: [Place], level: Int) {
  spec own = with_word(attachments, level)
  claim if attachments.find_where(other => other.level == level) is some(at) {
    own.size > 0
      and own[0] == attachments[at]
      and own.find_where(other => other.level == level) == 0
  } else {
    own.is_empty()
  }

  decreases attachments.size

  if attachments.size > 0 { first_with_word(attachments[..attachments.size - 1], level) }
}

spec fn has_exact_steps(from: State, label: Label, found: [Step]) -> Bool {
  (every step: Step {
    if is_step(from, label, step) { found.has(step) }
  })
    and ((label.setting == :same_line and from.is_text) or every place in label.places {
      if counts(latest_for(from, place), label, place) {
        any step in found { is_step_to(from, label, place, step) }
      }
    })
}

spec fn has_free_steps(from: State, places: [Place], found: [Step]) -> Bool {
  every place in places {
    if place.tier == :attachment
        and every other in from.attachments { other.level != place.level } {
      any step in found {
        step.to.reference == [place]
          and step.to.attachments == remembered(from.attachments, place)
          and not step.to.is_text
          and step.weight == Cost {}
      }
    }
  }
}

proof fn has_rough_step(from: State, state: State, label: Label, step: Step, found: [Step]) {
  require has_exact_steps(from, label, found), has_free_steps(from, label.places, found)
  require is_outline(from, state), is_step(state, label, step)
  claim any rough in found { stands_for(rough, step) }

  if step.to.is_text or label.places.is_empty() {
    rough = Step { to: State { ..from, is_text: step.to.is_text } }
    prove stands_for(rough, step)
  } else {
    prove not (label.setting == :same_line and from.is_text)
    prove every place in label.places {
      if is_step_to(state, label, place, step) {
        any rough in found { stands_for(rough, step) }
      }
    } by {
      remembering_keeps_an_outline(from.attachments, state.attachments, place)
      if place.tier == :attachment {
        // Its word is either forgotten, and has a free step, or weighs the same in both.
        if every other in from.attachments { other.level != place.level } {
          prove step.to.reference == [place]
        } else {
          only_its_word_is_weighed(from.attachments, label, place)
          only_its_word_is_weighed(state.attachments, label, place)
        }
      }
    }
  }
}

spec fn gives(floors: Map<State, Cost>, state: State, floor: Cost) -> Bool {
  floor == Cost {} or any rough, cost in floors { cost == floor and is_outline(rough, state) }
}

spec fn is_at_most_both(floor: Cost, weight: Cost, rest: Cost) -> Bool {
  both = Total {
    out_of_order: weight.out_of_order + rest.out_of_order,
    missing: weight.missing + rest.missing,
  }

  is_within(exact(floor), both, 0)
}

spec fn is_below_step(floor: Cost, step: Step, after: Map<State, Cost>) -> Bool {
  any rest: Cost {
    gives(after, step.to, rest) and is_at_most_both(floor, step.weight, rest)
  }
}

spec fn is_below(from: State, floor: Cost, label: Label, after: Map<State, Cost>) -> Bool {
  opaque
  every state: State {
    every step: Step {
      if is_outline(from, state) and is_step(state, label, step) {
        is_below_step(floor, step, after)
      }
    }
  }
}

spec fn are_below(floors: Map<State, Cost>, label: Label, after: Map<State, Cost>) -> Bool {
  opaque
  every from, floor in floors { is_below(from, floor, label, after) }
}

spec fn are_layers_for(layers: [Layer], labels: [Label]) -> Bool {
  layers.size == labels.size + 1
    and (every _, floor in layers[labels.size].floors { floor == Cost {} })
    and every index in 0..labels.size {
      are_below(layers[index].floors, labels[index], layers[index + 1].floors)
    }
}

proof fn floors_bound_the_rest(layers: [Layer], labels: [Label], path: [Step], index: Int) {
  require are_layers_for(layers, labels), reads(labels, path), 0 <= index <= labels.size
  claim every floor: Cost {
    if gives(layers[index].floors, state_before(path, index), floor) {
      is_within(exact(floor), total(path[index..]), 0)
    }
  }

  decreases labels.size - index

  if index < labels.size {
    floors_bound_the_rest(layers, labels, path, index + 1)
    prove every rough, floor in layers[index].floors {
      if is_outline(rough, state_before(path, index)) {
        is_within(exact(floor), total(path[index..]), 0)
      }
    } by {
      prove is_below_step(floor, path[index], layers[index + 1].floors)
    }
  }
}
