// A list can start after a title, as in "4. Rent. (a) Pay".
import server/scenarios
import ../helpers { examined, expect_labels }
import ../labels { Counter }
import ../main { expect_report }
import ../scheme { Scheme }

test "a list can start after a title on its line" with scenarios {
  input = """
    Section 1. Rent. (a) Amount. (i) Pay monthly.
    (ii) Pay in advance.
    (b) See para. (a) above.

    """
  expected = """
    Checked 5 labeled paragraphs. No reference has changed. No reference is in doubt.
    Line 1 is section one.
    Section 1. Rent.\u{20}
    Line 1 is section one, paragraph a.
    (a) Amount.\u{20}
    Line 1 is section one, paragraph a, item one.
    (i) Pay monthly.
    Line 2 is section one, paragraph a, item two.
    (ii) Pay in advance.
    Line 3 is section one, paragraph b.
    (b) See para. (a) above.

    """
  expect_report("--all", input, expected)
}

test "so can a list inside that one" {
  expect_labels("4. (a) Rent. (i) (A) Base. (1) Pay", "4. (a) (i) (A) (1)")
  expect_labels("4. (s)he pays. (a) Rent", "4. (a)")
  expect_labels("4. A. (i) Pay", "4. (i)")
}

test "other labels among the words are text" {
  for wording in [
    "See para. (a) above",
    "See paras. (a)-(c)",
    "See para. (a). Then",
    "Rent. (a)",
    "Rent. (a)\nPay",
    "Rent. (a) £5",
    "Rent. (a) [Repealed]",
    "Rent. (a) (s)he",
    "Rent. (b) Pay",
    "Rent. (ii) Pay",
    "Rent. a) Pay",
    "Rent. a. Pay",
    "Rent (a) Pay",
    "Rent: (a) Pay",
    "Rent. Rates. (a) Pay",
    "Under 3.1. (a) Pay",
    "Rent\nand rates. (a) Pay",
    "Rent.\u{2028}(a) Pay",
    "Rent.\u{c}(a) Pay",
  ] {
    expect_labels("4. {wording}", "4.")
  }

  expect_labels("Rent. (a) Pay", "")
}

table Title | text: Str {
  one_word  | "Rent."
  several   | "Rent, and (b) rates."
  quoted    | "“Échéance” — 30 days."
}

table Spaces | text: Str {
  tight      | ""
  space      | " "
  several    | " \t\u{a0}"
}

// Each is a title, and then a list's first label with the spaces on each side of it.
type Starts = List<(Title, Spaces, Counter, Spaces)> where it.size <= 4

test "a list's first label means the same after a title as on its own line" (starts: Starts) {
  outer = each("4. ", "4.1 ", "Section 4. ", "§ 4: ", "(4) ", "b) ", "B. ", "4. (a)")
  wording = each("Pay", "Éviter", "‘Rent’", "(ii) pay", "a. pay")
  declared = Scheme.parse("section 1., rule (1), paragraph (a), item (i), part (A), limb (I)")
  heard = ["\n", ""].map(line_break => {
    openings = starts.map(((title, before, counter, after)) => {
      "{title.text}{line_break}{before.text}({counter.first}){after.text}"
    })

    source = "{outer}{openings.join("")}{wording}\n(b) Pay."
    examined(source, declared).found.map(it => it.references)
  })

  expect heard[0].size > starts.size and heard[1] == heard[0]
}
