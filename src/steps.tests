// Gaps, insertions, rare meanings and labels out of order.
import server/scenarios
import ./findings { Order }
import ./helpers { examined }
import ./main { expect_report }
import ./samples { Form, nth_label }

// Takes each earlier label at its first place, and describes the steps for the last one.
fn last_steps(labels: Str) -> Text {
  declared = helpers.usual_scheme()
  var all = helpers.labels_in(declared, labels), from = Reference()
  last = all.pop() else panic("there's no label")
  for earlier in all { from = enter(from, earlier.places[0]) }
  steps_from(State { reference: from }, last)
    .map(step => "{declared.say(step.to.reference)} {step.cost.out_of_order}/{step.cost.missing}")
    .join("; ")
}

test "a label continues a list or starts one" {
  expect last_steps("4. h i")
    == "section four, paragraph i 0/0; section four, paragraph h, item one 0/0"
  expect last_steps("4. h 5.") == "section five 0/0"
}

test "deleted paragraphs and skipped levels count as missing" {
  expect last_steps("4. b e") == "section four, paragraph e 0/2"
  expect last_steps("4. i") == "section four, paragraph i 0/8; section four, item one 0/1"
  expect last_steps("g hb") == "paragraph h b 0/2"
}

test "an inserted paragraph leaves no gap" {
  labels =
    each("h ha", "ha hb", "hb hba", "h h-1", "ga h", "1. za", "4. 4ZA.", "4ZA. 4A.", "4. 4.1.")
  expect last_steps(labels).ends_with(" 0/0")
}

test "added numbers come before added letters, and each kind counts its own gaps" {
  expect last_steps(each("4.2. 4A.", "4.2. 4ZA.", "4.1.3. 4.1A.", "h-2 ha")).ends_with(" 0/0")
  expect last_steps("4.2. 4B.") == "section four B 0/1"
  expect last_steps(each("4A. 4.2.", "4ZA. 4.1.", "ha h-2")).ends_with(" 1/0")
}

test "a count may start at 0, which is never missed" {
  labels =
    each("0.", "0. 1.", "4. 4.0.", "4.0. 4.1.", "4.0. 4.0.0.", "4. 4.0.1.", "3.2. 4.0.", "h h-0")
  expect last_steps(labels).ends_with(" 0/0")
  expect last_steps(each("0. 2.", "4.0. 4.2.")).ends_with(" 0/1")
  expect last_steps(each("0. 0.", "1. 0.", "4.0. 4.", "4.0. 4.0.", "4.1. 4.0.")).ends_with(" 1/0")
}

test "a label that repeats or goes back is out of order" {
  expect last_steps(each("b b", "e b", "ba b")) == "paragraph b 1/0"
}

test "a rare meaning counts only where the list has nearly reached it" {
  expect last_steps("c c") == "paragraph c 1/0"
  expect last_steps("t aa") == "paragraph a a 1/0"
  expect last_steps("u aa") == "paragraph a a 0/5; paragraph a a 1/0"
}

test "a label's only meanings count, however rare" {
  expect last_steps("a lxxx")
    == "paragraph a, item eighty 0/79; paragraph a, item seventy x 0/93; "
      + "paragraph a, item sixty x x 0/107"
  expect last_steps("kk jj") == "paragraph j j 1/0; paragraph j j 1/0"
}

test "a label that isn't in the scheme changes nothing" {
  expect last_steps("4. h A") == "section four, paragraph h 0/0"
}

// The same, in whole documents.

test "a list may start at 0, and added numbers come before added letters" with scenarios {
  input = """
    0. Definitions
    1. Rent
    1.0 General
    1.1 Amount
    1.2 Dates
    1A. Deposit
    (S)he must pay it.
    (Re)insurance is extra.
    1B. Interest
    1.3 Late payment

    """
  expected = """
    Checked 8 labeled paragraphs. No reference has changed. No reference is in doubt. 1 label may be out of order, so the references nearby may be wrong.
    Line 10 is section one point three. Its label is out of order. It begins: Late payment.

    """
  expect_report("", input, expected)
}

test "aa follows z, za comes before a, and a repeated c is out of order" with scenarios {
  input = """
    1. Terms
    (y) Pay.
    (z) Keep.
    (aa) Mend.
    (bb) Paint.
    2. Duties
    (za) Ask.
    (a) Pay.
    (c) Mend.
    (c) Paint.

    """
  expected = """
    Checked 10 labeled paragraphs. No reference has changed. No reference is in doubt. 1 label may be out of order, so the references nearby may be wrong.
    Line 2 is section one, paragraph y. This assumes that 24 paragraphs are missing before it. It begins: Pay.
    Line 10 is section two, paragraph c. Its label is out of order. It begins: Paint.

    """
  expect_report("", input, expected)
}

type FewAdded = Int where 0 <= it <= 4

// Each is a section, with whether it has a point zero, and how many numbers and letters it adds.
type Sections = List<(Bool, FewAdded, FewAdded)> where it.size <= 4

test "a full list has no false alarm, from 0 or from 1" (sections: Sections) {
  first = each(0, 1)
  var labels = List<Text>()
  for at, (has_zero, numbers, letters) in sections {
    labels.push("{first + at}")
    for number in (if has_zero { 0 } else { 1 })..=numbers { labels.push("{first + at}.{number}") }
    for letter in 1..=letters {
      labels.push("{first + at}{nth_label(:capital_letters, letter)}")
    }
  }

  found = examined(labels.map(label => Form.dotted.line(label)).join("")).found
  expect found.map(it => (it.order, it.missing_before)) == labels.map(_ => (Order.in_order, 0))
}
