// A gap of twenty or more paragraphs gets an entry of its own.
import server/scenarios
import ./brief { brief_entries }
import ./helpers { examined, with_headings }
import ./main { expect_report }

test "a great leap gets an entry, unless it's the first label" with scenarios {
  input = """
    40. Rent
    (a) Pay any duty
    (tax) due:
    (i) monthly.
    60. Term
    81. Breaks
    (a) From 1 January
    2019. Give notice.

    """
  expected = """
    Checked 8 labeled paragraphs. No reference has changed. No reference is in doubt.
    Line 3 is section forty, paragraph t a x. This assumes that 43 paragraphs are missing before it. It begins: due.
    Line 6 is section eighty one. This assumes that 20 paragraphs are missing before it. It begins: Breaks.
    Line 8 is section two thousand nineteen. This assumes that 1,937 paragraphs are missing before it. It begins: Give notice.

    """
  expect_report("", input, expected)
}

test "--brief keeps the entry of a great leap, and doesn't count it" with scenarios {
  input = """
    SCHEDULE 1
    1. Yard
    3. Gate
    30. Bins
    (a) Empty them.

    """
  expected = """
    Checked 5 labeled paragraphs. 5 references have changed. No reference is in doubt.
    Line 1 is schedule one. Under it, 3 paragraphs only add headings to what the old aid said.
    Line 4 is schedule one, section thirty. The old aid said section thirty. This assumes that 26 paragraphs are missing before it. It begins: Bins.

    """
  expect_report("--brief --attachments 'schedule 1, exhibit A'", input, expected)
}

type Gaps = List<u8> where it.size <= 8

test "I hear of just the gaps of twenty or more, after the first label" (gaps: Gaps) {
  (heading, is_brief) = each(("", false), ("", true), ("Schedule 1\n", true))
  var source = "{heading}", number = 0, expected = List<Text>()
  for drawn in gaps {
    gap = Int(drawn % 40)
    number += gap + 1
    line = source.count("\n") + 1
    source.add("{number}.\n")
    if gap >= 20 and line > 1 { expected.push("{line} {gap}") }
  }

  heard = examined(source, with_headings()).report(is_brief).filter_map(entry => {
    gap = try entry.cut_text("This assumes that ").1
    "{entry.words().list()[1]} {gap.cut(' ').0}"
  })

  expect heard == expected
}

test "a heading's great leap is heard with its count, and a second label's on the first line" {
  expect brief_entries("Schedule 1\nSchedule 30\n1.")[1]
    == "Line 2 is schedule thirty. This assumes that 28 paragraphs are missing before it. Under it, 1 paragraph only adds headings to what the old aid said."
  expect examined("40. (u)").report()[1..] == [
    "Line 1 is section forty, paragraph u. This assumes that 20 paragraphs are missing before it.",
  ]
}
