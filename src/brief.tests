// What --brief drops, and how it counts that.
import server/scenarios
import ./findings { Draft, draft }
import ./helpers { examined, with_headings }
import ./main { expect_report }
import ./model { Family, Layout, Picks }

test "--brief counts the paragraphs that only add their headings" with scenarios {
  input = """
    1. Rent
    2. Repair
    SCHEDULE 1
    THE PREMISES
    1. Yard
    (a) Gate.
    (b) Bins.
    EXHIBIT A - Notice
    (a) Date.

    """
  expected = """
    Checked 8 labeled paragraphs. 6 references have changed. No reference is in doubt.
    Line 3 is schedule one. Under it, 3 paragraphs only add headings to what the old aid said. It begins: THE PREMISES.
    Line 8 is exhibit A. It begins: Notice.
    Line 9 is exhibit A, paragraph a. The old aid said section one, paragraph a. This assumes that 1 paragraph is missing before it. It begins: Date.

    """
  expect_report("--brief --attachments 'schedule 1, exhibit A'", input, expected)
}

test "a schedule doesn't count what its parts count" with scenarios {
  input = """
    1. Rent
    SCHEDULE 1
    PART 1 Rights
    1. Yard
    2. Lift
    PART 2
    3. Signs
    SCHEDULE 2 Rates
    1. Water
    PART 1 Review
    2. Dates

    """
  expected = """
    Checked 11 labeled paragraphs. 10 references have changed. No reference is in doubt.
    Line 2 is schedule one.
    Line 3 is schedule one, part one. Under it, 2 paragraphs only add headings to what the old aid said. It begins: Rights.
    Line 6 is schedule one, part two. Under it, 1 paragraph only adds headings to what the old aid said.
    Line 8 is schedule two. Under it, 1 paragraph only adds headings to what the old aid said. It begins: Rates.
    Line 10 is schedule two, part one. Under it, 1 paragraph only adds headings to what the old aid said. It begins: Review.

    """
  expect_report(
    "--brief --attachments 'schedule 1, exhibit A' --divisions 'part 1'",
    input,
    expected,
  )
}

test "a paragraph is counted even after a gap, but not if it moved" with scenarios {
  input = """
    1. Rent
    SCHEDULE 2 Services
    1. Works
    (h) Clean.
    (i) Light:
    (i) halls;
    (ii) stairs.
    (j) Heat.
    3. Costs

    """
  expected = """
    Checked 9 labeled paragraphs. 8 references have changed. No reference is in doubt.
    Line 2 is schedule two. This assumes that 1 paragraph is missing before it. Under it, 4 paragraphs only add headings to what the old aid said. It begins: Services.
    Line 5 is schedule two, section one, paragraph i. The old aid said section one, paragraph h, item one. It begins: Light.
    Line 6 is schedule two, section one, paragraph i, item one. The old aid said section one, paragraph h, item one. It begins: halls.
    Line 7 is schedule two, section one, paragraph i, item two. The old aid said section one, paragraph h, item two. It begins: stairs.

    """
  expect_report("--brief --attachments 'schedule 1, exhibit A'", input, expected)
}

test "a heading with no reference counts nothing" with scenarios {
  input = """
    SCHEDULE 1 Rates
    1. Pay the sums set out in
    Schedule 4 (Tables) each month.
    2. Review.
    Schedule B Keys
    3. Locks

    """
  expected = """
    Checked 6 labeled paragraphs. 5 references have changed. No reference is in doubt. 1 label is not in the numbering scheme.
    Line 1 is schedule one. Under it, 3 paragraphs only add headings to what the old aid said. It begins: Rates.
    Line 3 is part of the sentence before it. It begins: (Tables) each month.
    Line 5 has the label Schedule B, which is not in the numbering scheme. It has no reference of its own. It begins: Keys.

    """
  expect_report("--brief --attachments 'schedule 1, exhibit A'", input, expected)
}

test "--brief counts the paragraphs around a label out of order and a doubt" with scenarios {
  input = """
    SCHEDULE 1
    1. Yard
    (a) Gate.
    (a) Bins.
    2. Roof
    (h) Tiles.
    (i) Gutters.

    """
  expected = """
    Checked 7 labeled paragraphs. 6 references have changed. 1 reference is in doubt. 1 label may be out of order, so the references nearby may be wrong.
    Line 1 is schedule one. Under it, 4 paragraphs only add headings to what the old aid said.
    Line 4 is schedule one, section one, paragraph a. The old aid said section one, paragraph a. Its label is out of order. It begins: Bins.
    Line 7 is in doubt. It could be schedule one, section two, paragraph i. Or it could be schedule one, section two, paragraph h, item one. The old aid said section two, paragraph h, item one. It begins: Gutters.

    """
  expect_report("--brief --attachments 'schedule 1'", input, expected)
}

test "--brief changes nothing with --all" with scenarios {
  input = """
    ARTICLE I LOANS
    1. Limit

    """
  expected = """
    Checked 2 labeled paragraphs. 2 references have changed. No reference is in doubt.
    Line 1 is article one.
    ARTICLE I LOANS
    Line 2 is article one, section one. The old aid said section one.
    1. Limit

    """
  expect_report("--brief --all --divisions 'article I'", input, expected)
}

test "--brief changes nothing where no heading is found" with scenarios {
  input = """
    4. Duties
    (h) Insure.
    (i) Pay rent.
    (j) Repair.
    SCHEDULE 1

    """
  expected = """
    Checked 4 labeled paragraphs. 1 reference has changed. No reference is in doubt.
    Line 3 is section four, paragraph i. The old aid said section four, paragraph h, item one. It begins: Pay rent.

    """
  expect_report("--brief", input, expected)
}

pub fn brief_entries(source: Str) -> List<Text> {
  copy examined(source, with_headings()).report(is_brief: true)[1..]
}

test "a brief report keeps a label that's out of order, or starts its list again" {
  expect brief_entries("Schedule 1\n1.\n(a)\n(b)\n(b)\n(a)") == [
    "Line 1 is schedule one. Under it, 3 paragraphs only add headings to what the old aid said.",
    "Line 5 is schedule one, section one, paragraph b. The old aid said section one, paragraph b. Its label is out of order.",
    "Line 6 is schedule one, section one, paragraph a. The old aid said section one, paragraph a. Its label is out of order.",
  ]
}

test "a brief report keeps a doubt, even one that's only about headings" {
  expect brief_entries("Part 1\n1. Pay as in\nPart 2.\n2.") == [
    "Line 1 is part one. Under it, 1 paragraph only adds headings to what the old aid said.",
    "Line 3 is in doubt. It could be part two. Or it could be part of the sentence before it.",
    "Line 4 is in doubt. It could be part two, section two. Or it could be part one, section two. The old aid said section two.",
  ]

  expect brief_entries("Part 1 Savings Clause\n1.") == [
    "Line 1 is part one. It begins: Savings Clause.",
    "Line 2 is in doubt. It could be part one, section one. Or it could be part of the sentence before it. The old aid said section one.",
  ]
}

test "a brief report keeps a paragraph that adds more than headings to what the old aid said" {
  expect brief_entries("Schedule 1\n(i)\n(i)\n(ii)\n(j)")[2]
    == "Line 3 is schedule one, paragraph i, item one. The old aid said item one."
}

test "a brief report keeps a paragraph that the old aid said nothing of" {
  declared = with_headings("item (i)")
  expect examined("Part 1\n(i)\n(iza)", declared).report(is_brief: true)[1..] == [
    "Line 1 is part one. Under it, 1 paragraph only adds headings to what the old aid said.",
    "Line 3 is part one, item one z a.",
  ]
}

test "a heading counts even if it's out of order or in doubt" {
  expect brief_entries("Part 1\nPart 1 Rent\n1.")[1]
    == "Line 2 is part one. Its label is out of order. Under it, 1 paragraph only adds headings to what the old aid said. It begins: Rent."

  // One of the two is the heading, so there's no doubt about the section.
  expect brief_entries("As in\nSchedule 1.\nand\nSchedule 1.\n1.\nSchedule 2") == [
    "Line 2 is in doubt. It could be schedule one. Or it could be part of the sentence before it. It begins: and.",
    "Line 4 is in doubt. It could be schedule one. Or it could be part of the sentence before it. Under it, 1 paragraph only adds headings to what the old aid said.",
    "Line 6 is schedule two.",
  ]
}

test "a large count is written as in the summary" {
  sections = List.filled_by(1000, at => "{at + 1}.\n").join("")
  expect brief_entries("Part 1\n{sections}") == [
    "Line 1 is part one. Under it, 1,000 paragraphs only add headings to what the old aid said.",
  ]
}

// Expects the brief report to be the full one, with the model's entries dropped and its counts
// added.
fn expect_brief_as_model(layout: Layout, labels: Str, extra_deletions: u32) {
  Draft { source, words, .. } = draft(labels, :unix)
  declared = with_headings(layout.declaration)
  answer = examined(source, declared, extra_deletions)
  (found, full) = (answer.found, answer.report())
  listed = List.filled_by(found.size, index => index).filter(index => {
    it = found[index]
    is_leap = index > 0 and it.missing_before >= 20
    is_leap
      or it.is_changed()
      or it.is_in_doubt()
      or it.is_outside_scheme()
      or it.order != :in_order
  })

  headings = model.counting_headings(layout, words.join(" "), extra_deletions)
  var expected: List<Text> = [full[0]], total = 0
  for at, index in listed {
    if headings[index] is not none { continue }
    count = headings.count(heading => heading == index)
    note = match count {
      0 => ""
      1 => " Under it, 1 paragraph only adds headings to what the old aid said."
      else => " Under it, {count} paragraphs only add headings to what the old aid said."
    }

    (before, opening) = full[1 + at].cut_text(" It begins")
    expected.push(before + note + if opening is some(rest) { " It begins{rest}" } else { "" })
    total += count
  }

  brief = answer.report(is_brief: true)
  expect (source, brief) == (source, expected)
  expect brief.size + total == full.size
}

test "a brief report agrees with the model" (picks: Picks, extra: u8) {
  opening = each("", "Schedule_1 ", "?Part_1 ")
  for layout in Layout.all {
    for family in Family.all {
      expect_brief_as_model(layout, opening + model.picked(family, picks), u32(extra % 3))
    }
  }
}

test "it agrees for every short run of headings and paragraphs" {
  for labels in model.sequences("Schedule_1 ?Schedule_1 Schedule_B ?Part_1 1. ?1. h i", 4) {
    expect_brief_as_model(:dotted, labels, 0)
  }
}
