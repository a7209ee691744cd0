import ./helpers

// Takes each earlier label at its first place, and describes the steps for the last one.
fn last_steps(labels: Str) -> Text {
  declared = helpers.usual_scheme()
  var all = helpers.labels_in(declared, labels), from = Reference()
  last = all.pop() else panic("there's no label")
  for earlier in all { from = enter(from, earlier.places[0]) }
  steps_from(State { reference: from }, last)
    .map(step => "{declared.say(step.to.reference)} {step.cost.out_of_order}/{step.cost.missing}")
    .join("; ")
}

test "a label continues a list or starts one" {
  expect last_steps("4. h i")
    == "section four, paragraph i 0/0; section four, paragraph h, item one 0/0"
  expect last_steps("4. h 5.") == "section five 0/0"
}

test "deleted paragraphs and skipped levels count as missing" {
  expect last_steps("4. b e") == "section four, paragraph e 0/2"
  expect last_steps("4. i") == "section four, paragraph i 0/8; section four, item one 0/1"
  expect last_steps("g hb") == "paragraph h b 0/2"
}

test "an inserted paragraph leaves no gap" {
  labels =
    each("h ha", "ha hb", "hb hba", "h h-1", "ga h", "1. za", "4. 4ZA.", "4ZA. 4A.", "4. 4.1.")
  expect last_steps(labels).ends_with(" 0/0")
}

test "added numbers come before added letters, and each kind counts its own gaps" {
  expect last_steps(each("4.2. 4A.", "4.2. 4ZA.", "4.1.3. 4.1A.", "h-2 ha")).ends_with(" 0/0")
  expect last_steps("4.2. 4B.") == "section four B 0/1"
  expect last_steps(each("4A. 4.2.", "4ZA. 4.1.", "ha h-2")).ends_with(" 1/0")
}

test "a count may start at 0, which is never missed" {
  labels =
    each("0.", "0. 1.", "4. 4.0.", "4.0. 4.1.", "4.0. 4.0.0.", "4. 4.0.1.", "3.2. 4.0.", "h h-0")
  expect last_steps(labels).ends_with(" 0/0")
  expect last_steps(each("0. 2.", "4.0. 4.2.")).ends_with(" 0/1")
  expect last_steps(each("0. 0.", "1. 0.", "4.0. 4.", "4.0. 4.0.", "4.1. 4.0.")).ends_with(" 1/0")
}

test "a label that repeats or goes back is out of order" {
  expect last_steps(each("b b", "e b", "ba b")) == "paragraph b 1/0"
}

test "a rare meaning counts only where the list has nearly reached it" {
  expect last_steps("c c") == "paragraph c 1/0"
  expect last_steps("t aa") == "paragraph a a 1/0"
  expect last_steps("u aa") == "paragraph a a 0/5; paragraph a a 1/0"
}

test "a label's only meanings count, however rare" {
  expect last_steps("a lxxx")
    == "paragraph a, item eighty 0/79; paragraph a, item seventy x 0/93; "
      + "paragraph a, item sixty x x 0/107"
  expect last_steps("kk jj") == "paragraph j j 1/0; paragraph j j 1/0"
}

test "a label that isn't in the scheme changes nothing" {
  expect last_steps("4. h A") == "section four, paragraph h 0/0"
}
