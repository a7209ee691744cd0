// The ways to mark a repeal: "[(h) Repealed]" and "(b) to (h) [Repealed]".
import server/scenarios
import ../helpers { examined, expect_labels, with_headings }
import ../main { expect_report }
import ../samples { Dashed, Opener }

test "a repeal says where h went, so that i may be a paragraph" with scenarios {
  input = """
    1. Duties
    (g) Pay.
    [(h) Repealed]
    (i) Insure.
    2. Rights
    (a) Enter.
    (b) to (h) [Repealed]
    (i) Inspect.

    """
  expected = """
    Checked 9 labeled paragraphs. No reference has changed. 2 references are in doubt.
    Line 4 is in doubt. It could be section one, paragraph i. Or it could be section one, paragraph h, item one. The old aid said section one, paragraph h, item one. It begins: Insure.
    Line 8 is in doubt. It could be section two, paragraph i. Or it could be section two, paragraph h, item one. The old aid said section two, paragraph h, item one. It begins: Inspect.

    """
  expect_report("", input, expected)
}

// A square bracket before the label.

test "one square bracket may come straight before a line's first label" {
  expect_labels("[4. (a) Repealed]", "4. (a)")
  expect_labels("4. [(a) Repealed]", "4.")
  for line in ["[ (a) Pay", "[[(a) Pay", "[F1(aa) Pay", "[(a)] Pay", "[1] Pay", "[Section 4]"] {
    expect_labels(line, "")
  }
}

test "a square bracket before a line's first label changes nothing that I hear" {
  indent = each("", " \t")
  for label in Dashed.all.map(it => "{it.before}-{it.after}")
      + Opener.all.map(it => it.text.trim()) {
    for before in ["", "1. Rent\n(g) Pay.\n", "1. Rent\n(g) Pay under paragraph\n"] {
      rest = "{label} Repealed]\n(i) Insure."
      expect examined("{before}{indent}[{rest}", with_headings()).all_heard()
        == examined("{before}{indent}{rest}", with_headings()).all_heard()
    }
  }

  expect examined("1. Rent\n{indent}[(a) Repealed]").read_out().last() == "{indent}[(a) Repealed]"
}

// Two joined labels.

test "two joined labels both count if they're repealed" with scenarios {
  input = """
    1. Duties
    (a), (b) Repealed.
    (c) through (e) (omitted)
    (f) Pay under both
    (a), (b) of the old lease.
    [2. Reserved]

    """
  expected = """
    Checked 7 labeled paragraphs. No reference has changed. No reference is in doubt.
    Line 1 is section one.
    1. Duties
    Line 2 is section one, paragraph a.
    (a),\u{20}
    Line 2 is section one, paragraph b.
    (b) Repealed.
    Line 3 is section one, paragraph c.
    (c) through\u{20}
    Line 3 is section one, paragraph e. This assumes that 1 paragraph is missing before it.
    (e) (omitted)
    Line 4 is section one, paragraph f.
    (f) Pay under both
    (a), (b) of the old lease.
    Line 6 is section two.
    [2. Reserved]

    """
  expect_report("--all", input, expected)
}

test "they only both count in a repeal" {
  for rest in [
    "(c) above",
    "(c)",
    "(c) are repealed",
    "(c) Repealing",
    "(c) Reservedly",
    "(c)\nRepealed",
    "(c) “Repealed”",
    "c) Repealed",
    "c. Repealed",
    "(c) and (d) Repealed",
    "Repealed",
  ] {
    expect_labels("(a) to {rest}", "(a)")
    expect_labels("(a), {rest}", "")
  }

  for start in ["a) to", "(a) or", "(a) TO", "(a) to\nsee", "(a) Pay, and"] {
    expect_labels("{start} (c) Repealed", "(a)")
  }

  for start in ["a),", "(a), and", "see (a) to"] { expect_labels("{start} (c) Repealed", "") }
}

table Joiner | text: Str {
  comma      | ", "
  tight      | ","
  with_and   | " and "
  to         | " to "
  tight_to   | "to"
  through    | "\tthrough\u{a0}"
}

table Repeal | text: Str {
  repealed   | " [Repealed]"
  revoked    | " revoked by the deed"
  reserved   | "[RESERVED]"
  omitted    | " (oMitted)"
  deleted    | ". Deleted."
  dashed     | " — Repealed"
}

type Letter = u8 where it < 26
type Repeals = List<(Letter, Joiner, Letter, Repeal)> where it.size <= 4

test "repealed labels are read the same however they're joined" (repeals: Repeals) {
  lead = each("", "[", "2. ", "see paragraph\n")
  var joined = "1. Rent\n", ranged = "1. Rent\n"
  for (first, joiner, last, repeal) in repeals {
    (from, to) = ("({Char('a' + first)})", "({Char('a' + last)})")
    joined.add("{lead}{from}{joiner.text}{to}{repeal.text}\n(i) Pay.\n")
    ranged.add("{lead}{from}-{to}{repeal.text}\n(i) Pay.\n")
  }

  expect examined(joined).announcements() == examined(ranged).announcements()
  expect examined(joined).announcements().size > 3 * repeals.size + 1
}
