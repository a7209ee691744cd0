// Wrapped lines: which may be running text, how that's weighed, and what's heard of them.
import server/scenarios
import ./helpers { examined, split, usual_scheme, with_headings }
import ./main { expect_report }
import ./numbers
import ./readings { levels }

// Which lines may be running text.

fn settings_in(source: Str, declared: Scheme = usual_scheme()) -> List<Setting> {
  settings(split(source, declared), declared)
}

// Says whether the last label's line may be running text.
fn may_run_on(source: Str, declared: Scheme = usual_scheme()) -> Bool {
  settings_in(source, declared).last() == :may_be_running_text
}

test "a word that cites a paragraph can lead into running text, in any scheme" {
  word = each(
    "§",
    "section",
    "subsection",
    "paragraph",
    "subparagraph",
    "clause",
    "subclause",
    "item",
    "article",
  )
  for written in ["{word}", "{word}s", word.upper_ascii() + "S"] {
    expect may_run_on("see {written}\n(a) x", Scheme.parse("rule 1."))
  }
}

test "it has to be a whole word, with nothing after it" {
  for line in ["section", "cross-section", "(section", "l’article", "see§§", "1. (a) Item"] {
    expect may_run_on("{line}\n7. x")
  }

  for line in [
    "intersection", "éitem", "2item", "sectional", "sectionss", "section s", "section 4",
    "section.", "section,", "section-", "section)", "section”", "section's", "§.", "s", "",
  ] {
    expect not may_run_on("{line}\n7. x")
  }
}

test "spaces don't matter, but a blank line does" {
  end = each("\n", "\r\n", "\r")
  expect may_run_on("1. x{end}see section \t\u{a0}{end}  7. x")
  expect not may_run_on("see section{end}{end}7. x")
  expect not may_run_on("see section{end} {end}7. x")
}

test "so can the name of a declared level" {
  declared = Scheme.parse("Règle 1., sub rule (a), sub-limb (i), class (A), no. (1)")
  for line in ["RÈGLES", "sub  rule", "Sub-rules", "sub limb", "sub\u{2011}limb", "class", "No."] {
    expect may_run_on("see {line}\n(a) x", declared)
    expect not may_run_on("see {line}\n(a) x")
  }

  for line in ["rule", "hub rule", "subclass", "clas", "no"] {
    expect not may_run_on("see {line}\n(a) x", declared)
  }
}

test "an invisible character in that name needn't be in the document" {
  for line in ["sub\u{200c}rule", "subrule"] {
    expect may_run_on("see {line}\n(a) x", Scheme.parse("sub\u{200c}rule (a)"))
  }
}

test "so can the last word of a number in brackets" {
  for source in ["forty-five\n(45)", "FIVE\n5) x", "two hundred\n(200)", "two point five\n(2.5)"] {
    expect may_run_on(source)
  }

  for source in [
    "forty\n(45)", "five\n(15)", "five\n5. x", "fives\n(5)", "five,\n(5)", "often\n(10)",
    "five\n(v)", "a\n(4a)", "one\n(4-1)", "billion\n(1000000000)",
  ] {
    expect not may_run_on(source)
  }
}

test "only a line's first label decides" {
  expect settings_in("see section\n7. Savings Clause. (a) Pay")
    == [:may_be_running_text, :same_line]
  expect settings_in("1. (a) five\n(b)(5) five\n(5)(c) x")
    == [:fresh_line, :same_line, :fresh_line, :same_line, :may_be_running_text, :same_line]
}

test "a line before the start can still lead into running text" {
  document = split("1. See section\n7. x", start: 2)
  expect settings(document, usual_scheme()) == [:may_be_running_text]
}

test "a comma or a word in small letters leads into a heading, and into no other label" {
  end = each("\n", " \t\u{a0}\r\n", "\r")
  for line in [
    "set out in", "1. Rent,", ",", "a", "(a)voir à", "Sub-lease", "the Tenant's", "A and/or",
  ] {
    expect may_run_on("{line}{end}Schedule 1.", with_headings())
    expect not may_run_on("{line}{end}{end}Schedule 1.", with_headings())
    expect not may_run_on("{line}{end}Section 1.", with_headings())
  }

  for line in [
    "", "the Lease", "IN", "iN", "État", "4a", "rent.", "rent;", "in:", "in-", "(a)", "表",
  ] {
    expect not may_run_on("{line}{end}Schedule 1.", with_headings())
  }
}

test "a declared word leads into any label, and a citing word into a heading" {
  for source in ["see Schedule\n7. x", "EXHIBITS\n(a) x", "Part\nPart 1", "this Section\nPart 1"] {
    expect may_run_on(source, with_headings())
  }

  expect not may_run_on("Counterpart\nPart 1", with_headings())
  expect not may_run_on("One\nPart 1", with_headings())
  expect not may_run_on("see Schedule\n7. x")
}

test "a level's name can lead into running text" with scenarios {
  input = "1. Costs\r\n(h) Pay the sums in Limbs  \r\n(a) and (b) above.\r\n(i) Pay interest.\r\n(j) Keep receipts.\r\n"
  expected = """
    Checked 5 labeled paragraphs. 2 references have changed. No reference is in doubt.
    Line 3 is part of the sentence before it. The old aid said rule one, limb a. It begins: and (b) above.
    Line 4 is rule one, limb i. The old aid said rule one, limb a, point one. It begins: Pay interest.

    """
  expect_report("--scheme 'rule 1., limb (a), point (i)'", input, expected)
}

test "a level's name of two words only leads into running text with both" with scenarios {
  input = """
    1. Costs
    (a) Pay as in Sub\u{2011}Limbs
    (e) and (f).
    (b) Repair under this limb
    (d) Insure.

    """
  expected = """
    Checked 5 labeled paragraphs. 1 reference has changed. No reference is in doubt.
    Line 3 is part of the sentence before it. The old aid said section one, sub limb e. It begins: and (f).

    """
  expect_report("--scheme 'section 1., sub limb (a)'", input, expected)
}

// How it's weighed.

test "running text is weighed with the other readings" {
  expect levels("1. a ?7. b") == "S P T P"
  expect levels("1. ?a b") == "S P P"
  expect levels("1. ?a b", 1) == "S P|T P"
  expect levels("1. a ?b 2.") == "S P P|T S"
  expect levels("1. a ?c 2.") == "S P T S"
  expect levels("1. a ?c 2.", 1) == "S P P|T S"
}

test "a line's labels are all text, or none is" {
  expect levels("1. a ?a +i ii") == "S P T T I"
  expect levels("1. a ?b +v c") == "S P T T P"
  expect levels("1. a ?b +i ii") == "S P P I I"
}

// What's heard.

test "a wrapped cross-reference doesn't move the paragraphs after it" with scenarios {
  input = """
    5. Modified Versions
    a) Give a date.
    b) State any conditions added under section
    7. This requirement modifies section 4.
    c) License the whole work.
    6. Other Forms
    7. Additional Terms

    """
  expected = """
    Checked 7 labeled paragraphs. 2 references have changed. No reference is in doubt.
    Line 4 is part of the sentence before it. The old aid said section seven. It begins: This requirement modifies section 4.
    Line 5 is section five, paragraph c. The old aid said section seven, paragraph c. It begins: License the whole work.

    """
  expect_report("", input, expected)
}

test "a number that repeats the word before it is text" with scenarios {
  input = """
    1. Rent
    (1) The tenant must, within forty-five
    (45) days:
    (a) pay the rent.
    (2) Interest runs daily.

    """
  expected = """
    Checked 5 labeled paragraphs. 2 references have changed. No reference is in doubt.
    Line 3 is part of the sentence before it. The old aid said section one, subsection forty five. It begins: days.
    Line 4 is section one, subsection one, paragraph a. The old aid said section one, subsection forty five, paragraph a. It begins: pay the rent.

    """
  expect_report("--scheme 'section 1., subsection (1), paragraph (a), item (i)'", input, expected)
}

test "a real label stays one when the list needs it, or the line before has ended" with scenarios {
  input = """
    1. Savings Clause
    (a) Rights remain.
    (b) Duties remain.
    2. Notices
    (a) See the next paragraph

    (b) Write as in that section.
    3. Term

    """
  expected = """
    Checked 7 labeled paragraphs. No reference has changed. No reference is in doubt.

    """
  expect_report("", input, expected)
}

test "a line that could be text or a paragraph is a doubt" with scenarios {
  input = """
    1. Rent
    (a) Pay, subject to paragraph
    (b) of the old lease.
    2. Term

    """
  expected = """
    Checked 4 labeled paragraphs. No reference has changed. 1 reference is in doubt.
    Line 3 is in doubt. It could be section one, paragraph b. Or it could be part of the sentence before it. The old aid said section one, paragraph b. It begins: of the old lease.

    """
  expect_report("", input, expected)
}

test "every label on a wrapped line is text, and --all still reads each out" with scenarios {
  input = """
    1. Rent
    (a) Pay.
    (b) Repair, despite paragraph
    (a)(i) of the old lease.
    (c) Leave.

    """
  expected = """
    Checked 6 labeled paragraphs. 2 references have changed. No reference is in doubt.
    Line 1 is section one.
    1. Rent
    Line 2 is section one, paragraph a.
    (a) Pay.
    Line 3 is section one, paragraph b.
    (b) Repair, despite paragraph
    Line 4 is part of the sentence before it. The old aid said section one, paragraph a.
    (a)
    Line 4 is part of the sentence before it. The old aid said section one, paragraph a, item one.
    (i) of the old lease.
    Line 5 is section one, paragraph c.
    (c) Leave.

    """
  expect_report("--all", input, expected)
}

test "a heading's line may be running text" with scenarios {
  input = """
    1. Rent
    (a) Pay the sums set out in
    Schedule 1 (Rates) each month.
    (b) Pay those in Schedule
    7. Then stop.
    2. Term
    (a) Give notice in the form of
    Exhibit A.

    """
  expected = """
    Checked 8 labeled paragraphs. 2 references have changed. 1 reference is in doubt.
    Line 3 is part of the sentence before it. It begins: (Rates) each month.
    Line 5 is part of the sentence before it. The old aid said section seven. It begins: Then stop.
    Line 8 is in doubt. It could be exhibit A. Or it could be part of the sentence before it.

    """
  expect_report("--attachments 'schedule 1, exhibit A'", input, expected)
}

test "a heading in doubt puts each paragraph that it would move in doubt" {
  expect examined("Part 1\n1. Pay as in\nPart 2.\n2. Term\n(a) Five.\nSchedule 1", with_headings())
      .report()[3..]
    == [
      "Line 3 is in doubt. It could be part two. Or it could be part of the sentence before it.",
      "Line 4 is in doubt. It could be part two, section two. Or it could be part one, section two. The old aid said section two. It begins: Term.",
      "Line 5 is in doubt. It could be part two, section two, paragraph a. Or it could be part one, section two, paragraph a. The old aid said section two, paragraph a. It begins: Five.",
      "Line 6 is schedule one.",
    ]
}

test "text is the last choice of a doubt" {
  expect examined("1. Rent\n(h) See item\n(i) above").report()[1]
    == "Line 3 is in doubt. It could be section one, paragraph i. Or it could be section "
      + "one, paragraph h, item one. Or it could be part of the sentence before it. The old aid "
      + "said section one, paragraph h, item one. It begins: above."
}

test "a label outside the scheme is announced as that, even in running text" {
  outside = "Line 2 has the label 5 in brackets, which is not in the numbering scheme. It has no reference of its own."
  text = "Line 2 is part of the sentence before it. The old aid said section one, paragraph c."
  expect examined("1. Within five\n(5)(c)\n(a)").report()[1..] == [outside, text]
  expect examined("1. Under clause\n(c)(5)\n(a)").report()[1..] == [text, outside]
}

// The next test draws well-numbered documents, whose true references are known.
table Citation | lead_in: Str     | opening: Str | label_count: Int {
  heading      | "under section"  | "7."         | 1
  next_heading | "in ARTICLE "    | "2."         | 1
  letter       | "see Paragraphs" | "(b)"        | 1
  numeral      | "in sub-item"    | "(i)"        | 1
  nested       | "despite clause" | "(a)(ii)"    | 2
  whole        | "under §"        | "1. (h) (i)" | 3
}

type Line = section | paragraph | item | wrapped(Citation)
type FewLines = List<Line> where it.size <= 12

// `truths` has what each label really is, in the words that announce it.
data Lease { source: Text, truths: List<Text> }

const running_text = "part of the sentence before it"
const numerals = "- i ii iii iv v vi vii viii ix x xi xii"

// It starts with paragraphs a to g, so that the lines come where i is hard to tell.
fn lease_of(lines: [Line]) -> Lease {
  var source = "", truths = List<Text>(), section = 0, paragraph = 0, item = 0
  opening: List<Line> = [:section]
  for line in opening + List.filled(7, Line.paragraph) + lines {
    match line {
      :wrapped(citation) => {
        source.add("{citation.lead_in}\n{citation.opening} of the lease.\n")
        truths.grow_by(citation.label_count, running_text)
        continue
      }
      :section => {
        section += 1
        paragraph = 0
        item = 0
        source.add("{section}. Rent.\n")
      }
      :item if paragraph > 0 => {
        item += 1
        source.add("({numerals.words().list()[item]}) Pay.\n")
      }
      :paragraph | :item => {
        paragraph += 1
        item = 0
        source.add("({Char(u8(96 + paragraph))}) Pay.\n")
      }
    }

    var truth = "section {numbers.in_words(section)}"
    if paragraph > 0 { truth.add(", paragraph {Char(u8(96 + paragraph))}") }
    if item > 0 { truth.add(", item {numbers.in_words(item)}") }
    truths.push(truth)
  }

  Lease { source, truths }
}

test "wherever a sentence wraps, I hear what each label really is" (lines: FewLines, extra: u8) {
  Lease { source, truths } = lease_of(lines)
  pieces = examined(source, extra_deletions: u32(extra % 3)).read_out()
  expect pieces.size == 2 + 2 * truths.size
  for index, truth in truths {
    heard = pieces[2 + 2 * index]
    expect heard.contains(" is {truth}.") or heard.contains("could be {truth}.")
    expect heard.contains(running_text) == (truth == running_text)
  }
}
