import ./helpers { split, usual_scheme, with_headings }

fn settings_in(source: Str, declared: Scheme = usual_scheme()) -> List<Setting> {
  settings(split(source, declared), declared)
}

// Says whether the last label's line may be running text.
fn may_run_on(source: Str, declared: Scheme = usual_scheme()) -> Bool {
  settings_in(source, declared).last() == :may_be_running_text
}

test "a word that cites a paragraph can lead into running text, in any scheme" {
  word = each(
    "§",
    "section",
    "subsection",
    "paragraph",
    "subparagraph",
    "clause",
    "subclause",
    "item",
    "article",
  )
  for written in ["{word}", "{word}s", word.upper_ascii() + "S"] {
    expect may_run_on("see {written}\n(a) x", Scheme.parse("rule 1."))
  }
}

test "it has to be a whole word, with nothing after it" {
  for line in ["section", "cross-section", "(section", "l’article", "see§§", "1. (a) Item"] {
    expect may_run_on("{line}\n7. x")
  }

  for line in [
    "intersection", "éitem", "2item", "sectional", "sectionss", "section s", "section 4",
    "section.", "section,", "section-", "section)", "section”", "section's", "§.", "s", "",
  ] {
    expect not may_run_on("{line}\n7. x")
  }
}

test "spaces don't matter, but a blank line does" {
  end = each("\n", "\r\n", "\r")
  expect may_run_on("1. x{end}see section \t\u{a0}{end}  7. x")
  expect not may_run_on("see section{end}{end}7. x")
  expect not may_run_on("see section{end} {end}7. x")
}

test "so can the name of a declared level" {
  declared = Scheme.parse("Règle 1., sub rule (a), sub-limb (i), class (A), no. (1)")
  for line in ["RÈGLES", "sub  rule", "Sub-rules", "sub limb", "sub\u{2011}limb", "class", "No."] {
    expect may_run_on("see {line}\n(a) x", declared)
    expect not may_run_on("see {line}\n(a) x")
  }

  for line in ["rule", "hub rule", "subclass", "clas", "no"] {
    expect not may_run_on("see {line}\n(a) x", declared)
  }
}

test "an invisible character in that name needn't be in the document" {
  for line in ["sub\u{200c}rule", "subrule"] {
    expect may_run_on("see {line}\n(a) x", Scheme.parse("sub\u{200c}rule (a)"))
  }
}

test "so can the last word of a number in brackets" {
  for source in ["forty-five\n(45)", "FIVE\n5) x", "two hundred\n(200)", "two point five\n(2.5)"] {
    expect may_run_on(source)
  }

  for source in [
    "forty\n(45)", "five\n(15)", "five\n5. x", "fives\n(5)", "five,\n(5)", "often\n(10)",
    "five\n(v)", "a\n(4a)", "one\n(4-1)", "billion\n(1000000000)",
  ] {
    expect not may_run_on(source)
  }
}

test "only a line's first label decides" {
  expect settings_in("see section\n7. Savings Clause. (a) Pay")
    == [:may_be_running_text, :same_line]
  expect settings_in("1. (a) five\n(b)(5) five\n(5)(c) x")
    == [:fresh_line, :same_line, :fresh_line, :same_line, :may_be_running_text, :same_line]
}

test "a line before the start can still lead into running text" {
  document = split("1. See section\n7. x", start: 2)
  expect settings(document, usual_scheme()) == [:may_be_running_text]
}

test "a comma or a word in small letters leads into a heading, and into no other label" {
  end = each("\n", " \t\u{a0}\r\n", "\r")
  for line in [
    "set out in", "1. Rent,", ",", "a", "(a)voir à", "Sub-lease", "the Tenant's", "A and/or",
  ] {
    expect may_run_on("{line}{end}Schedule 1.", with_headings())
    expect not may_run_on("{line}{end}{end}Schedule 1.", with_headings())
    expect not may_run_on("{line}{end}Section 1.", with_headings())
  }

  for line in [
    "", "the Lease", "IN", "iN", "État", "4a", "rent.", "rent;", "in:", "in-", "(a)", "表",
  ] {
    expect not may_run_on("{line}{end}Schedule 1.", with_headings())
  }
}

test "a declared word leads into any label, and a citing word into a heading" {
  for source in ["see Schedule\n7. x", "EXHIBITS\n(a) x", "Part\nPart 1", "this Section\nPart 1"] {
    expect may_run_on(source, with_headings())
  }

  expect not may_run_on("Counterpart\nPart 1", with_headings())
  expect not may_run_on("One\nPart 1", with_headings())
  expect not may_run_on("see Schedule\n7. x")
}
