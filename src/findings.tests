import ./helpers

fn examined(source: Str) -> List<Finding> {
  declared = helpers.usual_scheme()
  examine(Document.split(source, declared.styles()), declared, 0)
}

test "a letter that the old aid took for a numeral changes, with what's inside it" {
  found = examined("4. Rent\n(h) x\n(i) x\n(i) x\n(ii) x\n(j) x")
  expect found.map(it => it.is_changed()) == [false, false, true, true, true, false]
  expect found[4].references == ["section four, paragraph i, item two"]
  expect found[4].old_reference == "section four, paragraph h, item two"
}

test "a doubt is kept even if the old guess is one of the choices" {
  last = examined("(h) x\n(i) x")[1]
  expect last.is_in_doubt() and last.references == ["paragraph i", "paragraph h, item one"]
}

test "two readings that sound the same aren't a doubt" {
  expect examined("(z) x\n(za) x\n(za) x").all(it => not it.is_in_doubt())
}

test "lines are counted however they end" {
  expect examined("Lease\r\n\r\n4. (a) x\ny\r(b) x\r\n(c) x").map(it => it.line) == [3, 3, 5, 6]
}

test "gaps, labels out of order and labels outside the scheme are noted" {
  found = examined("(a) x\n(e) x\n(A) x\n(e) x")
  expect found.map(it => it.missing_before) == [1, 3, 0, 0]  // The first has no section.
  expect found.map(it => it.is_outside_scheme()) == [false, false, true, false]
  expect found.map(it => it.order) == [:in_order, :in_order, :in_order, :out_of_order]
}

test "the old aid is only contradicted about labels that look Roman" {
  labels = [
    "4.", "(a)", "(aa)", "(b)", "(i)", "(ia)", "(ii)", "(c)", "(ca)", "(d)", "4A.", "(l)", "(m)",
  ]
  expect examined(labels.join("\n")).all(it => it.references == [it.old_reference else ""])
}
