// What attachments and divisions do to the references. label_forms/headings.tests has what counts
// as one, and scheme.tests how they're declared.
import server/scenarios
import ./helpers { examined, with_headings }
import ./main { expect_report }
import ./scheme

test "an attachment closes everything, and each word keeps its own list" with scenarios {
  input = """
    1. Rent
    2. Repair
    (a) Paint.
    SCHEDULE 1
    THE PREMISES
    1. Yard
    (h) Gate.
    (i) Bins.
    (j) Shed.
    EXHIBIT A - Notice
    (a) Date.
    Schedule 2: Review
    1. Dates

    """
  expected = """
    Checked 12 labeled paragraphs. 9 references have changed. No reference is in doubt.
    Line 4 is schedule one. It begins: THE PREMISES.
    Line 6 is schedule one, section one. The old aid said section one. It begins: Yard.
    Line 7 is schedule one, section one, paragraph h. The old aid said section one, paragraph h. This assumes that 7 paragraphs are missing before it. It begins: Gate.
    Line 8 is schedule one, section one, paragraph i. The old aid said section one, paragraph h, item one. It begins: Bins.
    Line 9 is schedule one, section one, paragraph j. The old aid said section one, paragraph j. It begins: Shed.
    Line 10 is exhibit A. It begins: Notice.
    Line 11 is exhibit A, paragraph a. The old aid said section one, paragraph a. This assumes that 1 paragraph is missing before it. It begins: Date.
    Line 12 is schedule two. It begins: Review.
    Line 13 is schedule two, section one. The old aid said section one. It begins: Dates.

    """
  expect_report("--attachments 'schedule 1, exhibit A'", input, expected)
}

test "divisions nest, and numbering runs on through them" with scenarios {
  input = """
    PART 1 LOANS
    ARTICLE I
    AMOUNT
    Section 1.01 Limit.
    PART 2 SECURITY
    ARTICLE II
    Section 2.01 Charge.
    Article III. Release. (a) Ask in writing.

    """
  expected = """
    Checked 8 labeled paragraphs. 8 references have changed. No reference is in doubt.
    Line 1 is part one. It begins: LOANS.
    Line 2 is part one, article one. It begins: AMOUNT.
    Line 4 is part one, article one, section one point zero one. The old aid said section one point zero one. It begins: Limit.
    Line 5 is part two. It begins: SECURITY.
    Line 6 is part two, article two.
    Line 7 is part two, article two, section two point zero one. The old aid said section two point zero one. It begins: Charge.
    Line 8 is part two, article three. It begins: Release.
    Line 8 is part two, article three, paragraph a. The old aid said section two point zero one, paragraph a. This assumes that 1 paragraph is missing before it. It begins: Ask in writing.

    """
  expect_report("--divisions 'part 1, article I'", input, expected)
}

test "divisions go inside an attachment, where every list starts afresh" with scenarios {
  input = """
    1. Rent
    Schedule 2 of the Act applies.
    SCHEDULE OF RATES
    SCHEDULE 1
    Part A
    1. Dates
    2. Sums
    Part B
    1. Expert
    Part C
    2. Costs
    SCHEDULE 2
    2. Plans

    """
  expected = """
    Checked 11 labeled paragraphs. 10 references have changed. No reference is in doubt.
    Line 1 is section one.
    1. Rent
    Schedule 2 of the Act applies.
    SCHEDULE OF RATES
    Line 4 is schedule one.
    SCHEDULE 1
    Line 5 is schedule one, part A.
    Part A
    Line 6 is schedule one, part A, section one. The old aid said section one.
    1. Dates
    Line 7 is schedule one, part A, section two. The old aid said section two.
    2. Sums
    Line 8 is schedule one, part B.
    Part B
    Line 9 is schedule one, part B, section one. The old aid said section one.
    1. Expert
    Line 10 is schedule one, part C.
    Part C
    Line 11 is schedule one, part C, section two. The old aid said section two.
    2. Costs
    Line 12 is schedule two.
    SCHEDULE 2
    Line 13 is schedule two, section two. The old aid said section two. This assumes that 1 paragraph is missing before it.
    2. Plans

    """
  expect_report("--all --attachments 'schedule 1' --divisions 'part A'", input, expected)
}

test "a heading's gaps, order and kind are announced as for any label" with scenarios {
  input = """
    1. Rent
    SCHEDULE 2 Plans
    SCHEDULE 2A Photographs
    SCHEDULE 1 Rates
    Schedule B Keys
    EXHIBIT H Notice
    EXHIBIT I Reply
    EXHIBIT I-1 Receipt

    """
  expected = """
    Checked 8 labeled paragraphs. 6 references have changed. No reference is in doubt. 1 label may be out of order, so the references nearby may be wrong. 1 label is not in the numbering scheme.
    Line 2 is schedule two. This assumes that 1 paragraph is missing before it. It begins: Plans.
    Line 3 is schedule two A. It begins: Photographs.
    Line 4 is schedule one. Its label is out of order. It begins: Rates.
    Line 5 has the label Schedule B, which is not in the numbering scheme. It has no reference of its own. It begins: Keys.
    Line 6 is exhibit H. This assumes that 7 paragraphs are missing before it. It begins: Notice.
    Line 7 is exhibit I. It begins: Reply.
    Line 8 is exhibit I dash one. It begins: Receipt.

    """
  expect_report("--attachments 'schedule 1, exhibit A'", input, expected)
}

test "a heading of the wrong kind is quoted as written, and moves nothing" {
  expect examined("Part 1\n \u{200b}PART \tA: Rent\n1. Pay", with_headings()).report()[2..] == [
    "Line 2 has the label PART  A, which is not in the numbering scheme. It has no reference of its own. It begins: Rent.",
    "Line 3 is part one, section one. The old aid said section one. It begins: Pay.",
  ]
}

// Returns how many paragraphs are missing before each of these lines, which commas separate.
fn gaps(lines: Str, declaration: Str = scheme.default_declaration) -> List<Int> {
  declared = with_headings(declaration)
  examined(lines.replace(",", "\n"), declared).found.map(it => it.missing_before)
}

test "inside a division, only inner divisions and outermost digits may start anywhere" {
  expect gaps("Part 3, Article V, 7.2, 7.4, Article VII, 2., (c)") == [2, 0, 0, 1, 1, 0, 2]
  expect gaps("Article V, Part 3, 7.") == [4, 2, 0]
  expect gaps("Part 1, C., (3)", "rule A., limb (1)") == [0, 2, 2]
  expect gaps("Part 1, (3)", "rule (1), limb (a)") == [0, 0]
}

test "nothing runs on into an attachment, but its own list outlasts the others" {
  expect gaps("Part 1, 1., Schedule 1, 2., Exhibit A, Article II, Schedule 3, Part 2, Exhibit B")
    == [0, 0, 0, 1, 0, 1, 1, 1, 0]
}

test "a skipped level of headings isn't missing, but one of the scheme is" {
  expect gaps("1., Article I, (a), Part 1, (i), (ii)") == [0, 0, 1, 0, 2, 0]
}
