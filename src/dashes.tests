// Hyphens and dashes, in a label and after it.
import server/scenarios
import ./helpers { examined, with_headings }
import ./main { expect_report }
import ./samples { Dashed }

test "every hyphen is a dash, but only three join words" {
  all = "-\u{2010}\u{2011}\u{2012}\u{2013}\u{2014}\u{2015}".char_list()
  expect all.all(is_dash) and all.filter(joins_words) == all[..3]
  expect not "\u{200f}\u{2016}\u{2212}\u{ad}_".chars.any(is_dash)
}

test "an en dash before a digit, or a no-break hyphen, is part of the label" with scenarios {
  input = """
    § 78j. Fraud
    § 78j–1. Audits
    (h) Report.
    (h\u{2011}1) Keep records.
    (i) Define.
    (j) Apply.
    Section 2–201 of the Code stands.

    """
  expected = """
    Checked 6 labeled paragraphs. 1 reference has changed. No reference is in doubt.
    Line 1 is section seventy eight j. This assumes that 87 paragraphs are missing before it.
    § 78j. Fraud
    Line 2 is section seventy eight j dash one.
    § 78j–1. Audits
    Line 3 is section seventy eight j dash one, paragraph h. This assumes that 7 paragraphs are missing before it.
    (h) Report.
    Line 4 is section seventy eight j dash one, paragraph h dash one.
    (h\u{2011}1) Keep records.
    Line 5 is section seventy eight j dash one, paragraph i. The old aid said section seventy eight j dash one, paragraph h dash one, item one.
    (i) Define.
    Line 6 is section seventy eight j dash one, paragraph j.
    (j) Apply.
    Section 2–201 of the Code stands.

    """
  expect_report("--all", input, expected)
}

test "any dash may follow a heading or a section's label" with scenarios {
  input = """
    1. Rent

    SCHEDULE 1--PREMISES
    1.-(a) Yard

    SCHEDULE 2 \u{2011} RATES
    Section 1-Water

    EXHIBIT A\u{2015}Notice

    EXHIBIT A–1

    Schedule 3-A

    """
  expected = """
    Checked 8 labeled paragraphs. 7 references have changed. No reference is in doubt.
    Line 3 is schedule one. It begins: PREMISES.
    Line 4 is schedule one, section one. The old aid said section one.
    Line 4 is schedule one, section one, paragraph a. The old aid said section one, paragraph a. It begins: Yard.
    Line 6 is schedule two. It begins: RATES.
    Line 7 is schedule two, section one. The old aid said section one. It begins: Water.
    Line 9 is exhibit A. It begins: Notice.
    Line 11 is exhibit A dash one. It begins: Schedule 3-A.

    """
  expect_report("--attachments 'schedule 1, exhibit A'", input, expected)
}

table Hyphen | text: Str {
  plain      | "-"
  unicode    | "\u{2010}"
  no_break   | "\u{2011}"
  figure     | "\u{2012}"
}

table AfterDash | text: Str {
  word          | "Fee"
  capitals      | "PREMISES"
  accented      | "Été"
  like_roman    | "CIVIL"
  label         | "(a) Pay"
  remark        | "(Spent)"
}

type DashedLines = List<(Dashed, Hyphen, AfterDash)> where it.size <= 6

test "a label is the same with any hyphen in it, or an en dash" (lines: DashedLines) {
  plain = lines.map(((label, _, rest)) => "{label.before}-{label.after} {rest.text}\n").join("")
  expect examined(plain, with_headings()).all_heard().count(it => it.starts_with("Line "))
    >= lines.size

  written = lines.map(((label, hyphen, rest)) => {
    dash = if hyphen == :plain { "–" } else { hyphen.text }
    "{label.before}{dash}{label.after} {rest.text}\n"
  })

  expect examined(written.join(""), with_headings()).all_heard()
    == examined(plain, with_headings()).all_heard()
}

test "any dash after a label is heard as an em dash is" {
  label = each(Dashed.all)
  written = "{label.before}-{label.after}"
  hyphens = Hyphen.all.flat_map(it => ["{it.text}", "{it.text}{it.text}", " {it.text} "][..])
  for rest in AfterDash.all {
    expected = examined("1. Rent\n\n{written}—{rest.text}\n(b) Pay", with_headings()).all_heard()
    expect expected.any(it => it.starts_with("Line 3 "))
    for dash in hyphens + ["–", "\u{2015}", " \u{2015} ", " -- ", "---"] {
      expect (
        dash,
        examined("1. Rent\n\n{written}{dash}{rest.text}\n(b) Pay", with_headings()).all_heard(),
      ) == (dash, expected)
    }
  }
}

test "before anything else, two hyphens are a dash, and one isn't" {
  label = each("Section 2", "Schedule 1", "4.1", "2.")
  hyphen = each(Hyphen.all).text
  for rest in ["A", "Aa", "AB", "III", "XLIX", "MIX", "year", "été", "[Spent]", "“Fee”", ""] {
    expect examined("{label}{hyphen}{rest}", with_headings()).report()
      == ["Found no labeled paragraphs."]
    expect examined("{label}{hyphen}{hyphen}{rest}", with_headings()).all_heard()
      == examined("{label}—{rest}", with_headings()).all_heard()
  }
}
