// The words of the report, its quotations, and --all.
import server/scenarios { CommandResult, run_command }
import ./helpers { examined }
import ./main { expect_report, with_tool }

expect examined("Dear Ann,").report() == ["Found no labeled paragraphs."]

expect examined("1. Rent\n(a) is due\n(i) monthly").report()
  == ["Checked 3 labeled paragraphs. No reference has changed. No reference is in doubt."]

test "a change gives both references, and any gap that it assumes" {
  expect examined("4. Duties\n(g) x\n(i) pay the rent;\n(j) x").report() == [
    "Checked 4 labeled paragraphs. 1 reference has changed. No reference is in doubt.",
    "Line 3 is section four, paragraph i. The old aid said section four, paragraph g, item one. "
      + "This assumes that 1 paragraph is missing before it. It begins: pay the rent.",
  ]
}

test "a doubt gives every choice" {
  expect examined("4. Duties\n(h) x\n(i)").report() == [
    "Checked 3 labeled paragraphs. No reference has changed. 1 reference is in doubt.",
    "Line 3 is in doubt. It could be section four, paragraph i. Or it could be section four, "
      + "paragraph h, item one. The old aid said section four, paragraph h, item one.",
  ]
}

test "labels that don't fit are announced" {
  expect examined("4.\n(a)\n(a)\n(A)").report() == [
    "Checked 4 labeled paragraphs. No reference has changed. No reference is in doubt. 1 label may "
      + "be out of order, so the references nearby may be wrong. 1 label is not in the numbering "
      + "scheme.",
    "Line 3 is section four, paragraph a. Its label is out of order.",
    "Line 4 has the label A in brackets, which is not in the numbering scheme. It has no "
      + "reference of its own.",
  ]
}

test "a label that only some readings have out of order is announced too" {
  // One i has to go back or repeat, and it could be either.
  lines = examined("1.\n(j)\n(i)\n(i)").report()
  expect lines[0].contains(" 2 labels may be out of order,")
  expect lines.map(line => line.ends_with(" Its label may be out of order.")) == [false, true, true]
}

test "a label outside the scheme is told from one that differs only in its brackets" {
  expect examined("1.\n(a)\nb.").report()[1]
    == "Line 3 has the label b without brackets, which is not in the numbering scheme. It has no reference of its own."
}

test "labels outside the scheme are counted, described and quoted" with scenarios {
  input = """
    1. Rent
    (a) Pay.
    (A) — .5% of the rent is due on each quarter day.
    b. Repair;
    (b) Insure.

    """
  expected = """
    Checked 5 labeled paragraphs. No reference has changed. No reference is in doubt. 2 labels are not in the numbering scheme.
    Line 3 has the label A in brackets, which is not in the numbering scheme. It has no reference of its own. It begins: .5% of the rent is due on each.
    Line 4 has the label b without brackets, which is not in the numbering scheme. It has no reference of its own. It begins: Repair.

    """
  expect_report("", input, expected)
}

test "the opening words are few, on one line, and safe for a terminal" {
  expect examined("(A) one\u{1b} two\nthree four five six seven eight nine")
    .report()[1]
    .ends_with(" It begins: one\u{fffd} two three four five six seven eight.")
}

expect examined("(A) — Rent").report()[1].ends_with(" It begins: Rent.")

test "the opening words keep an amount's point and sign" {
  expect examined("(A) .5% of the rent").report()[1].ends_with(" It begins: .5% of the rent.")
  expect examined("(A) -5 degrees").report()[1].ends_with(" It begins: -5 degrees.")
}

// It starts with whatever could be mistaken for a label's punctuation.
table Lead | text: Str {
  point    | "."
  hyphen   | "-"
  en_dash  | "–"
  em_dash  | "—"
  colon    | ":"
  bracket  | ")"
  comma    | ","
}

type FewLeads = List<Lead> where it.size <= 3

test "the first word is quoted whole, whatever comes before it" (leads: FewLeads, number: u8) {
  word = "{leads.map(lead => "{lead.text}").join("")}{number}"
  for label in ["(A) ", "B) ", "C. ", "(A) - ", "D.— ", "(A) – ", "Section 1000000000: "] {
    expect examined("{label}{word} is due.").report()[1].ends_with(" It begins: {word} is due.")
  }
}

test "--all reads out every paragraph, after its reference" with scenarios {
  expected = """
    Checked 3 labeled paragraphs. No reference has changed. 1 reference is in doubt.
    Lease
    Line 2 is section four. This assumes that 3 paragraphs are missing before it.
    4.\u{20}
    Line 2 is section four, paragraph h. This assumes that 7 paragraphs are missing before it.
    (h) Insure
      the house.
    Line 4 is in doubt. It could be section four, paragraph i. Or it could be section four, paragraph h, item one. The old aid said section four, paragraph h, item one.
    (i) Pay.
    """
  with_tool(() => {
    expect run_command("--all", input: "Lease\n4. (h) Insure\n  the house.\n(i) Pay.")
      == CommandResult { stdout: expected }
  })
}

test "--all reads out a document that has no labels" with scenarios {
  input = "Dear Ann,\nSee (a) above.\n"
  expect_report("--all", input, "Found no labeled paragraphs.\n{input}")
}
