import ./helpers { examined, with_headings }

expect examined("Dear Ann,").report() == ["Found no labeled paragraphs."]

expect examined("1. Rent\n(a) is due\n(i) monthly").report()
  == ["Checked 3 labeled paragraphs. No reference has changed. No reference is in doubt."]

test "a change gives both references, and any gap that it assumes" {
  expect examined("4. Duties\n(g) x\n(i) pay the rent;\n(j) x").report() == [
    "Checked 4 labeled paragraphs. 1 reference has changed. No reference is in doubt.",
    "Line 3 is section four, paragraph i. The old aid said section four, paragraph g, item one. "
      + "This assumes that 1 paragraph is missing before it. It begins: pay the rent.",
  ]
}

test "a doubt gives every choice" {
  expect examined("4. Duties\n(h) x\n(i)").report() == [
    "Checked 3 labeled paragraphs. No reference has changed. 1 reference is in doubt.",
    "Line 3 is in doubt. It could be section four, paragraph i. Or it could be section four, "
      + "paragraph h, item one. The old aid said section four, paragraph h, item one.",
  ]
}

test "labels that don't fit are announced" {
  expect examined("4.\n(a)\n(a)\n(A)").report() == [
    "Checked 4 labeled paragraphs. No reference has changed. No reference is in doubt. 1 label may "
      + "be out of order, so the references nearby may be wrong. 1 label is not in the numbering "
      + "scheme.",
    "Line 3 is section four, paragraph a. Its label is out of order.",
    "Line 4 has the label A in brackets, which is not in the numbering scheme. It has no "
      + "reference of its own.",
  ]
}

test "a label that only some readings have out of order is announced too" {
  // One i has to go back or repeat, and it could be either.
  lines = examined("1.\n(j)\n(i)\n(i)").report()
  expect lines[0].contains(" 2 labels may be out of order,")
  expect lines.map(line => line.ends_with(" Its label may be out of order.")) == [false, true, true]
}

test "a label outside the scheme is told from one that differs only in its brackets" {
  expect examined("1.\n(a)\nb.").report()[1]
    == "Line 3 has the label b without brackets, which is not in the numbering scheme. It has no reference of its own."
}

test "the opening words are few, on one line, and safe for a terminal" {
  expect examined("(A) one\u{1b} two\nthree four five six seven eight nine")
    .report()[1]
    .ends_with(" It begins: one\u{fffd} two three four five six seven eight.")
}

expect examined("(A) — Rent").report()[1].ends_with(" It begins: Rent.")

test "the opening words keep an amount's point and sign" {
  expect examined("(A) .5% of the rent").report()[1].ends_with(" It begins: .5% of the rent.")
  expect examined("(A) -5 degrees").report()[1].ends_with(" It begins: -5 degrees.")
}

fn brief_entries(source: Str) -> List<Text> {
  copy examined(source, with_headings()).report(is_brief: true)[1..]
}

test "a brief report keeps a label that's out of order, or starts its list again" {
  expect brief_entries("Schedule 1\n1.\n(a)\n(b)\n(b)\n(a)") == [
    "Line 1 is schedule one. Under it, 3 paragraphs only add headings to what the old aid said.",
    "Line 5 is schedule one, section one, paragraph b. The old aid said section one, paragraph b. Its label is out of order.",
    "Line 6 is schedule one, section one, paragraph a. The old aid said section one, paragraph a. Its label is out of order.",
  ]
}

test "a brief report keeps a doubt, even one that's only about headings" {
  expect brief_entries("Part 1\n1. Pay as in\nPart 2.\n2.") == [
    "Line 1 is part one. Under it, 1 paragraph only adds headings to what the old aid said.",
    "Line 3 is in doubt. It could be part two. Or it could be part of the sentence before it.",
    "Line 4 is in doubt. It could be part two, section two. Or it could be part one, section two. The old aid said section two.",
  ]

  expect brief_entries("Part 1 Savings Clause\n1.") == [
    "Line 1 is part one. It begins: Savings Clause.",
    "Line 2 is in doubt. It could be part one, section one. Or it could be part of the sentence before it. The old aid said section one.",
  ]
}

test "a brief report keeps a paragraph that adds more than headings to what the old aid said" {
  expect brief_entries("Schedule 1\n(i)\n(i)\n(ii)\n(j)")[2]
    == "Line 3 is schedule one, paragraph i, item one. The old aid said item one."
}

test "a brief report keeps a paragraph that the old aid said nothing of" {
  declared = with_headings("item (i)")
  expect examined("Part 1\n(i)\n(iza)", declared).report(is_brief: true)[1..] == [
    "Line 1 is part one. Under it, 1 paragraph only adds headings to what the old aid said.",
    "Line 3 is part one, item one z a.",
  ]
}

test "a heading counts even if it's out of order or in doubt" {
  expect brief_entries("Part 1\nPart 1 Rent\n1.")[1]
    == "Line 2 is part one. Its label is out of order. Under it, 1 paragraph only adds headings to what the old aid said. It begins: Rent."

  // One of the two is the heading, so there's no doubt about the section.
  expect brief_entries("As in\nSchedule 1.\nand\nSchedule 1.\n1.\nSchedule 2") == [
    "Line 2 is in doubt. It could be schedule one. Or it could be part of the sentence before it. It begins: and.",
    "Line 4 is in doubt. It could be schedule one. Or it could be part of the sentence before it. Under it, 1 paragraph only adds headings to what the old aid said.",
    "Line 6 is schedule two.",
  ]
}

test "a large count is written as in the summary" {
  sections = List.filled_by(1000, at => "{at + 1}.\n").join("")
  expect brief_entries("Part 1\n{sections}") == [
    "Line 1 is part one. Under it, 1,000 paragraphs only add headings to what the old aid said.",
  ]
}

// It starts with whatever could be mistaken for a label's punctuation.
table Lead | text: Str {
  point    | "."
  hyphen   | "-"
  en_dash  | "–"
  em_dash  | "—"
  colon    | ":"
  bracket  | ")"
  comma    | ","
}

type FewLeads = List<Lead> where it.size <= 3

test "the first word is quoted whole, whatever comes before it" (leads: FewLeads, number: u8) {
  word = "{leads.map(lead => "{lead.text}").join("")}{number}"
  for label in ["(A) ", "B) ", "C. ", "(A) - ", "D.— ", "(A) – ", "Section 1000000000: "] {
    expect examined("{label}{word} is due.").report()[1].ends_with(" It begins: {word} is due.")
  }
}

type Gaps = List<u8> where it.size <= 8

test "I hear of just the gaps of twenty or more, after the first label" (gaps: Gaps) {
  (heading, is_brief) = each(("", false), ("", true), ("Schedule 1\n", true))
  var source = "{heading}", number = 0, expected = List<Text>()
  for drawn in gaps {
    gap = Int(drawn % 40)
    number += gap + 1
    line = source.count("\n") + 1
    source.add("{number}.\n")
    if gap >= 20 and line > 1 { expected.push("{line} {gap}") }
  }

  heard = examined(source, with_headings()).report(is_brief).filter_map(entry => {
    gap = try entry.cut_text("This assumes that ").1
    "{entry.words().list()[1]} {gap.cut(' ').0}"
  })

  expect heard == expected
}

test "a heading's great leap is heard with its count, and a second label's on the first line" {
  expect brief_entries("Schedule 1\nSchedule 30\n1.")[1]
    == "Line 2 is schedule thirty. This assumes that 28 paragraphs are missing before it. Under it, 1 paragraph only adds headings to what the old aid said."
  expect examined("40. (u)").report()[1..] == [
    "Line 1 is section forty, paragraph u. This assumes that 20 paragraphs are missing before it.",
  ]
}
