// What the old aid said.
import ./helpers { examined, split }

test "the old aid always takes i for a Roman numeral" {
  guessed = split("(h)\n(i)\n(ii)\n(ia)\n(v)\n(c)\n(A)").paragraphs.map(it => it.guessed_level)
  expect guessed == [1, 2, 2, 2, 2, 1, none]
}

test "the old aid is only contradicted about labels that look Roman" {
  labels = [
    "4.", "(a)", "(aa)", "(b)", "(i)", "(ia)", "(ii)", "(c)", "(ca)", "(d)", "4A.", "(l)", "(m)",
  ]
  expect examined(labels.join("\n")).found.all(it => it.references == [it.old_reference else ""])
}

test "the old aid stays where it guessed, even if the label means nothing there" {
  declared = Scheme.parse("paragraph (a), item (i), limb (A)")
  found = examined("(a) x\n(xli) x\n(xlii) x\n(A) x", declared).found
  expect found[2].old_reference == "paragraph x l i i"
  expect found[3].old_reference == "paragraph x l i i, limb A"
}

test "a label outside the scheme can lead the old aid astray" {
  last = examined("1. Pay to account\n1000000000. Then:\n(a) tell us").found[2]
  expect last.references == ["section one, paragraph a"] and last.is_changed()
  expect last.old_reference == "section one{" zero".repeat(9)}, paragraph a"
}
