// Where lines end, how they're numbered, and --start.
import server/scenarios { CommandResult, run_command }
import ./helpers { examined, split }
import ./main { expect_report, lease, with_tool }

table Break | text: Str {
  unix      | "\n"
  windows   | "\r\n"
  old_mac   | "\r"
  parted    | "\r\u{200b}\u{ad}\n"
}

test "each kind of break ends one line" {
  (first, second) = (each(Break.all).text, each(Break.all).text)
  text = "£{first} b{second}"
  expect count_breaks(text) == 2
  expect [1, 2, 3, 4].map(line => start_of(text, line)) == [0, 2 + first.size, text.size, text.size]
  expect just_ended(text) == " b"
  expect just_ended("{text}c") is none
}

test "an invisible character after a lone CR starts the next line" {
  expect start_of("a\r\u{200b}b", 2) == 2
}

expect count_breaks(each("\n\r", "\r\r\n", "\r \n", "\n\u{200b}\n")) == 2
expect count_breaks("a\u{c}b\u{85}c\u{2028}d") == 0
expect just_ended(each("", "a\n\n", "a\n\r")) == ""

test "lines are counted however they end" {
  expect examined("Lease\r\n\r\n4. (a) x\ny\r(b) x\r\n(c) x").found.map(it => it.line)
    == [3, 3, 5, 6]
}

// --start.

test "labels are found from the starting line on, however lines end" {
  (first, second) = (each("\n", "\r\n", "\r", "\r\u{200b}\n"), each("\r\n", "\r"))
  source = "1. £{first}{second}3. é{first}4. x"
  found = [1, 2, 3, 4, 5, Int.max_value()].map(start => {
    split(source, start: start).paragraphs.map(it => it.label).join(" ")
  })

  expect found == ["1 3 4", "3 4", "3 4", "4", "", ""]
}

test "--start hides earlier labels from the old aid too, but not their lines" with scenarios {
  input = "9. Contents\n\n(h) Insure.\n(i) Pay rent.\n(j) Repair.\n"
  expected = """
    Checked 3 labeled paragraphs. 1 reference has changed. No reference is in doubt.
    Line 4 is paragraph i. The old aid said paragraph h, item one. It begins: Pay rent.

    """
  expect_report("--start 2", input, expected)
}

test "--start past the end finds no labels, and below 1 is refused" with scenarios {
  with_tool(() => {
    expect run_command("lease --start 5")
      == CommandResult { stdout: "Found no labeled paragraphs.\n" }
    expect run_command("lease --all --start 99")
      == CommandResult { stdout: "Found no labeled paragraphs.\n{lease}" }
    for line in ["0", "-1", "x", "1.5"] {
      expect run_command("lease --start {line}").exit_code == 2
    }
  })
}

test "--start keeps a table of contents from opening a schedule" with scenarios {
  input = """
    CONTENTS
    1. Rent
    Schedule 1 Rates

    1. Rent
    (a) Pay.
    Schedule 1 Rates
    1. Water

    """
  expected = """
    Checked 4 labeled paragraphs. 2 references have changed. No reference is in doubt.
    CONTENTS
    1. Rent
    Schedule 1 Rates

    Line 5 is section one.
    1. Rent
    Line 6 is section one, paragraph a.
    (a) Pay.
    Line 7 is schedule one.
    Schedule 1 Rates
    Line 8 is schedule one, section one. The old aid said section one.
    1. Water

    """
  expect_report("--all --start 5 --attachments 'schedule 1, exhibit A'", input, expected)
}

test "--start, line numbers and running text agree on where lines end" with scenarios {
  input =
    "1. Contents\r\u{200b}\n2. Index\r1. Rent\r(h) Pay under section\r7. Then stop.\r\u{200b}\n"
      + "(i) Insure.\r\n(j) Keep.\n"
  expected = """
    Checked 5 labeled paragraphs. 3 references have changed. No reference is in doubt.
    Line 5 is part of the sentence before it. The old aid said section seven. It begins: Then stop.
    Line 6 is section one, paragraph i. The old aid said section seven, item one. It begins: Insure.
    Line 7 is section one, paragraph j. The old aid said section seven, paragraph j. It begins: Keep.

    """
  expect_report("--start 3", input, expected)
}
