// What a listener has to hear about a finding, which report.stet is proved to say. These call none
// of its code, and none of Finding's methods, so that a slip there can't change both.
import printf
import ./findings { Finding }
import ./old_aid { Paragraph }

// How many things a label could be. It's 0 if the label isn't in the scheme.
pub spec fn choice_count(finding: Finding) -> Int {
  finding.references.size + if finding.may_be_text { 1 } else { 0 }
}

// The label can only be what the old aid said.
pub spec fn is_as_old_aid_said(finding: Finding) -> Bool {
  finding.references is [only] and finding.old_reference == only and not finding.may_be_text
}

pub spec fn is_a_change(finding: Finding) -> Bool {
  choice_count(finding) == 1 and not is_as_old_aid_said(finding)
}

// An announcement is these four parts, and nothing else. All but the first may be empty.
pub spec fn announced(paragraph: Paragraph, finding: Finding) -> [u8] {
  what_it_is(paragraph, finding) + old_aid_note(finding) + order_note(finding) + gap_note(finding)
}

pub spec fn what_it_is(paragraph: Paragraph, finding: Finding) -> [u8] {
  opaque
  line = "Line " + signed_decimal(finding.line)
  text = "part of the sentence before it"
  if choice_count(finding) == 0 {
    line
      + " has the label "
      + quoted_label(paragraph)
      + ", which is not in the numbering scheme. It has no reference of its own."
  } else if choice_count(finding) == 1 {
    line + " is " + (finding.references.first() else text) + "."
  } else {
    line
      + " is in doubt. It could be "
      + finding.references.join(". Or it could be ")
      + "."
      + if finding.may_be_text { " Or it could be " + text + "." } else { "" }
  }
}

// A heading is quoted as written, with a space for any tab.
pub spec fn quoted_label(paragraph: Paragraph) -> [u8] {
  opaque
  if paragraph.heading is some(heading) {
    printf.replace_control_chars(heading.written.replace("\t", " ")).bytes
  } else {
    printf.replace_control_chars(paragraph.label)
      + if paragraph.is_bracketed { " in brackets" } else { " without brackets" }
  }
}

pub spec fn old_aid_note(finding: Finding) -> [u8] {
  said = finding.old_reference else return ""
  if is_as_old_aid_said(finding) or choice_count(finding) == 0 { return "" }
  " The old aid said " + said + "."
}

pub spec fn order_note(finding: Finding) -> [u8] {
  match finding.order {
    :in_order => ""
    :maybe_out_of_order => " Its label may be out of order."
    :out_of_order => " Its label is out of order."
  }
}

pub spec fn gap_note(finding: Finding) -> [u8] {
  if finding.missing_before <= 0 { return "" }
  " This assumes that "
    + amount(finding.missing_before, "paragraph is", "paragraphs are")
    + " missing before it."
}

pub spec fn amount(count: Int, one: [u8], many: [u8]) -> [u8] {
  if count == 0 {
    "No " + one
  } else if count == 1 {
    "1 " + one
  } else {
    decimal_with_commas(count) + " " + many
  }
}

// The summary counts a paragraph unless it's in order, and just what the old aid said.
pub spec fn is_in_summary(finding: Finding) -> Bool {
  not is_as_old_aid_said(finding) or finding.order != :in_order
}

// An excerpt can start anywhere, so the first label never makes one.
pub spec fn makes_great_leap(finding: Finding, index: Int) -> Bool {
  index != 0 and finding.missing_before >= 20
}

// The full report has an entry for just these paragraphs.
pub spec fn is_listed(finding: Finding, index: Int) -> Bool {
  is_in_summary(finding) or makes_great_leap(finding, index)
}

// Returns the nearest heading before `index` that has a reference.
pub spec fn heading_before(paragraphs: [Paragraph], found: [Finding], index: Int) -> Int? {
  claim if result is some(at) {
    0 <= at < index <= min(paragraphs.size, found.size)
      and paragraphs[at].heading is not none
      and found[at].references.size > 0
  }

  decreases index

  if not (0 < index <= min(paragraphs.size, found.size)) { return none }
  if paragraphs[index - 1].heading is not none and found[index - 1].references.size > 0 {
    return index - 1
  }

  heading_before(paragraphs, found, index - 1)
}

// Returns the heading that counts a paragraph in place of its entry, or none if that isn't dropped.
pub spec fn counting_heading(
  paragraphs: [Paragraph],
  found: [Finding],
  is_brief: Bool,
  index: Int,
) -> Int? {
  paragraph = try paragraphs.get(index)
  finding = try found.get(index)
  at = try heading_before(paragraphs, found, index)
  heading = try found.get(at)
  said = try finding.old_reference
  is_routine = paragraph.heading is none
    and choice_count(finding) == 1
    and finding.order == :in_order
    and not makes_great_leap(finding, index)
    and finding.references is [only]
    and any headings in heading.references { only == headings + ", " + said }
  if is_brief and is_routine { at } else { none }
}

// Returns how many dropped entries this paragraph's entry counts.
pub spec fn dropped_under(
  paragraphs: [Paragraph],
  found: [Finding],
  is_brief: Bool,
  at: Int,
) -> Int {
  range_list(0, found.size)
    .count(index => counting_heading(paragraphs, found, is_brief, index) == at)
}

pub spec fn count_note(count: Int) -> [u8] {
  if count == 0 { return "" }
  " Under it, "
    + amount(count, "paragraph only adds", "paragraphs only add")
    + " headings to what the old aid said."
}

// **Each entry that's dropped is counted exactly once, and nothing else is.** The counts in the
// entries that are kept add up to the number that went. The old aid gives no heading a reference.
pub proof fn counts_add_up(paragraphs: [Paragraph], found: [Finding], is_brief: Bool) {
  require found.size == paragraphs.size
  require every index, finding in found {
    paragraphs[index].heading is none or finding.old_reference is none
  }

  spec listed = range_list(0, found.size).filter(index => is_listed(found[index], index))
  spec kept = listed.filter(index => counting_heading(paragraphs, found, is_brief, index) is none)
  claim kept.sum(at => dropped_under(paragraphs, found, is_brief, at)) == listed.size - kept.size

  spec indexes = range_list(0, found.size)
  prove every index in indexes {
    if counting_heading(paragraphs, found, is_brief, index) is some(at) {
      is_listed(found[index], index) and kept.count(other => other == at) == 1
    }
  } by {
    if counting_heading(paragraphs, found, is_brief, index) is some(at) {
      prove is_listed(found[index], index)
      prove is_listed(found[at], at)
      prove counting_heading(paragraphs, found, is_brief, at) is none
      kept_once(paragraphs, found, is_brief, found.size, at)
    }
  }

  // A table has a row for each entry that's kept, and a 1 in the column of each that it counts.
  sum_by_rows_or_columns(
    kept,
    indexes,
    (at, index) => if counting_heading(paragraphs, found, is_brief, index) == at { 1 } else { 0 },
    at => dropped_under(paragraphs, found, is_brief, at),
    index => if counting_heading(paragraphs, found, is_brief, index) is none { 0 } else { 1 },
  )
}

proof fn kept_once(paragraphs: [Paragraph], found: [Finding], is_brief: Bool, size: Int, at: Int) {
  require 0 <= size <= found.size, 0 <= at < found.size
  require is_listed(found[at], at), counting_heading(paragraphs, found, is_brief, at) is none

  spec listed = range_list(0, size).filter(index => is_listed(found[index], index))
  spec kept = listed.filter(index => counting_heading(paragraphs, found, is_brief, index) is none)
  claim kept.count(other => other == at) == if at < size { 1 } else { 0 }

  decreases size

  if size > 0 { kept_once(paragraphs, found, is_brief, size - 1, at) }
}

// **Nothing is dropped or counted without --brief,** or where there's no heading.
pub proof fn only_brief_drops(
  paragraphs: [Paragraph],
  found: [Finding],
  is_brief: Bool,
  index: Int,
) {
  require not is_brief or every paragraph in paragraphs { paragraph.heading is none }
  claim counting_heading(paragraphs, found, is_brief, index) is none
  claim dropped_under(paragraphs, found, is_brief, index) == 0
}

// A summary gives the number of paragraphs checked, and counts them by what's said of them.
pub spec fn summed_up(found: [Finding]) -> [u8] {
  opaque
  if found.is_empty() { return "Found no labeled paragraphs." }
  in_summary = found.filter(it => is_in_summary(it))
  changed = in_summary.count(it => is_a_change(it))
  in_doubt = in_summary.count(it => choice_count(it) > 1)
  out_of_order = in_summary.count(it => it.order != :in_order)
  outside = in_summary.count(it => choice_count(it) == 0)

  always = "Checked "
    + amount(found.size, "labeled paragraph", "labeled paragraphs")
    + ". "
    + amount(changed, "reference has", "references have")
    + " changed. "
    + amount(in_doubt, "reference is", "references are")
    + " in doubt."
  on_order = " "
    + amount(out_of_order, "label", "labels")
    + " may be out of order, so the references nearby may be wrong."
  on_scheme = " " + amount(outside, "label is", "labels are") + " not in the numbering scheme."
  always
    + (if out_of_order > 0 { on_order } else { "" })
    + (if outside > 0 { on_scheme } else { "" })
}

// The summary's counts leave out no entry but a great leap's, so if they're all 0, only those
// follow.
pub proof fn the_summary_counts_all_but_leaps(finding: Finding) {
  claim is_in_summary(finding)
    == (is_a_change(finding)
      or choice_count(finding) > 1
      or finding.order != :in_order
      or choice_count(finding) == 0)
}
