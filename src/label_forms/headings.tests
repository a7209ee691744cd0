// What counts as a heading. ../headings.tests has what one does to the references.
import server/scenarios
import ../helpers { expect_labels, labels_found }
import ../main { expect_report }
import ../scheme { Scheme }

fn four_words() -> Scheme {
  Scheme.parse(scheme.default_declaration, divisions: "part 1, partie 1, schedule 1, état 1")
}

test "a heading is a declared word and its label" {
  declared = four_words()
  for word in ["Schedule ", "SCHEDULE \t\u{a0}", "Part ", "PARTIE ", "État ", "ÉTAT "] {
    for label in "0 12 1A 1a 2.1 2-1 4ZA A Z A-1 A1 B.2A II XLIX MCMXCIV IV-1".words() {
      for before in ["", " \u{200b}", "Lease\r"] {
        expect_labels("{before}{word}{label} Rates", "{word}{label}", declared)
      }
    }
  }
}

test "other words and labels are text" {
  declared = four_words()
  for line in [
    "schedule 1", "ScheDule 1", "Schedules 1", "Exhibit A", "Schedule1", "Schedule\n1", "Schedule",
    "Schedule . Rates", "The Schedule 1", "SCHEDULE OF RATES", "Part a", "Part ii", "Part AA",
    "Part IIA", "Part IIII", "PART CIVIL", "Part (1)", "Part One", "Part 1-A", "Part A-B", "Part É",
    "Part \"A\"", "Part No. 1",
  ] {
    expect_labels(line, "", declared)
  }

  expect_labels("(a) Part 1\nPart 1 Schedule 2", "(a) Part 1", declared)
  expect_labels("Schedule 1", "")
}

test "a heading is text unless its word is declared" with scenarios {
  input = """
    1. Rent
    SCHEDULE 1
    2. Term. (a). Pay

    """
  expected = """
    Checked 2 labeled paragraphs. No reference has changed. No reference is in doubt.

    """
  expect_report("", input, expected)
}

test "what may follow is as for a section" {
  declared = four_words()
  pieces = ["", " ", ".", ":", "-", "—", ",", "\n", "Rent", "of", "(a)", "(i) Pay", "a. ", "“", "£"]
  for first in pieces {
    for second in pieces {
      for third in pieces {
        rest = "{first}{second}{third}"
        expected = labels_found("Section 4{rest}", declared)

        // The rest may be an insertion, as in 4a.
        if expected.starts_with("4") and not expected.starts_with("4.") { continue }
        for heading in ["Part 4", "Part D", "Part IV"] {
          expect_labels("{heading}{rest}", expected.replace("4.", heading), declared)
        }
      }
    }
  }
}
