import ./helpers

fn reported(source: Str) -> List<Text> {
  declared = helpers.usual_scheme()
  split = Document.split(source, declared.styles())
  changes(split, findings.examine(split, declared, 0))
}

expect reported("Dear Ann,") == ["Found no labeled paragraphs."]

expect reported("1. Rent\n(a) is due\n(i) monthly")
  == ["Checked 3 labeled paragraphs. No reference has changed. No reference is in doubt."]

test "a change gives both references, and any gap that it assumes" {
  expect reported("4. Duties\n(g) x\n(i) pay the rent;\n(j) x") == [
    "Checked 4 labeled paragraphs. 1 reference has changed. No reference is in doubt.",
    "Line 3 is section four, paragraph i. The old aid said section four, paragraph g, item one. "
      + "This assumes that 1 paragraph is missing before it. It begins: pay the rent.",
  ]
}

test "a doubt gives every choice" {
  expect reported("4. Duties\n(h) x\n(i)") == [
    "Checked 3 labeled paragraphs. No reference has changed. 1 reference is in doubt.",
    "Line 3 is in doubt. It could be section four, paragraph i. Or it could be section four, "
      + "paragraph h, item one. The old aid said section four, paragraph h, item one.",
  ]
}

test "labels that don't fit are announced" {
  expect reported("4.\n(a)\n(a)\n(A)") == [
    "Checked 4 labeled paragraphs. No reference has changed. No reference is in doubt. 1 label may "
      + "be out of order, so the references nearby may be wrong. 1 label is not in the numbering "
      + "scheme.",
    "Line 3 is section four, paragraph a. Its label is out of order.",
    "Line 4 has the label A in brackets, which is not in the numbering scheme. It has no "
      + "reference of its own.",
  ]
}

test "the opening words are few, on one line, and safe for a terminal" {
  expect reported("(A) one\u{1b} two\nthree four five six seven eight nine")[1]
    .ends_with(" It begins: one\u{fffd} two three four five six seven eight.")
}

expect reported("(A) — Rent")[1].ends_with(" It begins: Rent.")
