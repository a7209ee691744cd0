// Puts the findings in plain sentences. They have no brackets, symbols or columns, which a screen
// reader would skip or spell out.
import printf
import unicode
import ./dashes
import ./document { Document }
import ./findings { Finding }
import ./invisibles { is_invisible }
import ./old_aid { Paragraph }
import ./report_rules {
  announced, choice_count, is_a_change, is_as_old_aid_said, is_listed, summed_up, what_it_is,
  old_aid_note, order_note, gap_note, amount, quoted_label, counting_heading, dropped_under,
  count_note, heading_before, is_in_summary,
}

const max_opening_words = 8
const min_great_leap = 20  // in missing paragraphs
const running_text = "part of the sentence before it"

// For each paragraph, whether its entry is dropped, and how many dropped ones are counted at it.
data Routine { is_dropped: List<Bool>, counts: List<Int> }

// Returns a summary, and then a line for each paragraph that needs attention, in order. A brief
// report only counts those that just add their headings to what the old aid said.
pub fn changes(document: Document, found: [Finding], is_brief: Bool = false) -> List<Text> {
  require found.size == document.paragraphs.size
  spec paragraphs = document.paragraphs
  spec indexes = range_list(0, found.size)
  spec entries = indexes.map(index => {
    entry(paragraphs[index], found[index], dropped_under(paragraphs, found, is_brief, index))
  })

  // It's the summary, and then each entry that's listed and not dropped, once and in order.
  spec listed = indexes.filter(index => is_listed(found[index], index))
  spec kept = listed.filter(index => counting_heading(paragraphs, found, is_brief, index) is none)
  claim result.size == 1 + kept.size
  claim result[0] == summed_up(found)
  claim every at, index in kept { result[1 + at] == entries[index] }

  // The next three would still catch a mistake that was made both in those rules and in the code.

  // **No doubt or warning is left out.** A paragraph only has no entry if it's in order, can't be
  // text, and has one reference, which the old aid gave, or which is counted in a brief report.
  claim every index, finding in found {
    is_counted = counting_heading(paragraphs, found, is_brief, index) is not none
    is_settled = finding.references is [only] and (finding.old_reference == only or is_counted)
    (is_settled and not finding.may_be_text and finding.order == :in_order)
      or result.has(entries[index])
  }

  // **No move is hidden in a count.** I still hear of each heading, and of each reference that
  // doesn't end with all that the old aid said.
  claim every index, finding in found {
    is_kept = paragraphs[index].heading is not none
      or not (finding.old_reference is some(said)
        and finding.references.all(it => it.ends_with(said)))
    if is_listed(finding, index) and is_kept { result.has(entries[index]) }
  }

  // **No great leap is silent.** After the first label, I hear of each one with twenty or more
  // paragraphs missing before it, even in a brief report.
  claim every index, finding in found {
    if index > 0 and finding.missing_before >= 20 { result.has(entries[index]) }
  }

  routine = routine_changes(document.paragraphs, found, is_brief)
  var lines: List<Text> = [summary(found)]
  for index, finding in found {
    if needs_attention(finding, index) and not routine.is_dropped[index] {
      lines.push(entry(document.paragraphs[index], finding, routine.counts[index]))
    }
  }

  lines
}

fn routine_changes(paragraphs: [Paragraph], found: [Finding], is_brief: Bool) -> Routine {
  require found.size == paragraphs.size
  claim result.is_dropped.size == found.size and result.counts.size == found.size
  claim every index in 0..found.size {
    result.is_dropped[index] == (counting_heading(paragraphs, found, is_brief, index) is not none)
      and result.counts[index] == dropped_under(paragraphs, found, is_brief, index)
  }

  var is_dropped = List.filled(found.size, false), counts = List.filled(found.size, 0)
  var latest_heading: Int? = none
  for index, finding in found {
    invariant latest_heading == heading_before(paragraphs, found, index)
    invariant every at, dropped in is_dropped {
      dropped == (at < index and counting_heading(paragraphs, found, is_brief, at) is not none)
    }

    invariant every at, count in counts {
      count == range_list(0, index)
        .count(done => counting_heading(paragraphs, found, is_brief, done) == at)
    }

    if paragraphs[index].heading is not none {
      if not finding.references.is_empty() { latest_heading = index }
    } else if is_brief
        and latest_heading is some(at)
        and only_adds_headings(finding, index, found[at]) {
      is_dropped[index] = true
      counts[at] += 1
    }
  }

  Routine { is_dropped, counts }
}

// The heading's own reference names all the headings that the paragraph is under. A count can't
// tell of a doubt, a label out of order or a great leap, so those keep their entries.
fn only_adds_headings(finding: Finding, index: Int, heading: Finding) -> Bool {
  if finding.may_be_text or finding.order != :in_order or is_great_leap(finding, index) {
    return false
  }

  finding.references is [only]
    and finding.old_reference is some(said)
    and heading.references.any(headings => only == "{headings}, {said}")
}

// Returns the whole document as written, with a line before each paragraph that gives its
// reference.
pub fn read_through(document: Document, found: [Finding]) -> List<Text> {
  require found.size == document.paragraphs.size

  // **Nothing lost.** Every paragraph is there as written, in order, just after its announcement.
  claim result.size == 2 + 2 * found.size and result[1] == document.preamble
  claim every index, paragraph in document.paragraphs {
    is_line_of(result[2 + 2 * index], announced(paragraph, found[index]))
      and result[3 + 2 * index] == paragraph.text
  }

  claim result[0] == summed_up(found) + "\n"

  var pieces: List<Text> = ["{summary(found)}\n", document.preamble]
  for index, finding in found {
    paragraph = document.paragraphs[index]

    // This is about the output's lines, and not the document's, so only an LF will do. There's none
    // if two labels share a line, and after a lone CR a terminal would print over the text.
    is_mid_line = index > 0 and not document.paragraphs[index - 1].text.ends_with("\n")
    pieces.push("{if is_mid_line { "\n" } else { "" }}{announcement(paragraph, finding)}\n")
    pieces.push(paragraph.text)
  }

  pieces
}

spec fn is_line_of(piece: [u8], words: [u8]) -> Bool {
  piece == words + "\n" or piece == "\n" + words + "\n"
}

fn needs_attention(finding: Finding, index: Int) -> Bool {
  claim result == is_listed(finding, index)

  finding.is_changed()
    or finding.is_in_doubt()
    or finding.is_outside_scheme()
    or finding.order != :in_order
    or is_great_leap(finding, index)
}

// It's often a wrapped "(tax)" or "2019.", which has taken the paragraphs after it. The first label
// makes none, since an excerpt can start anywhere.
fn is_great_leap(finding: Finding, index: Int) -> Bool {
  index != 0 and finding.missing_before >= min_great_leap
}

// It comes first, so that the listener knows how much follows.
fn summary(found: [Finding]) -> Text {
  claim result == summed_up(found)

  if found.is_empty() { return "Found no labeled paragraphs." }
  changed = found.count(it => it.is_changed())
  in_doubt = found.count(it => it.is_in_doubt())
  out_of_order = found.count(it => it.order != :in_order)
  outside = found.count(it => it.is_outside_scheme())
  spec in_summary = found.filter(it => is_in_summary(it))
  prove changed == in_summary.count(it => is_a_change(it))
  prove in_doubt == in_summary.count(it => choice_count(it) > 1)
  prove out_of_order == in_summary.count(it => it.order != :in_order)
  prove outside == in_summary.count(it => choice_count(it) == 0)

  var text = "Checked {how_many(found.size, "labeled paragraph", "labeled paragraphs")}."
  text.add(" {how_many(changed, "reference has", "references have")} changed.")
  text.add(" {how_many(in_doubt, "reference is", "references are")} in doubt.")
  if out_of_order > 0 {
    text.add(" {how_many(out_of_order, "label", "labels")} may be out of order, so the references")
    text.add(" nearby may be wrong.")
  }

  if outside > 0 {
    text.add(" {how_many(outside, "label is", "labels are")} not in the numbering scheme.")
  }

  text
}

fn how_many(count: Int, one: Str, many: Str) -> Text {
  claim if not many.is_empty() { result == amount(count, one, many) }

  if count == 0 { "No {one}" } else { count.with_noun(one, many) }
}

fn entry(paragraph: Paragraph, finding: Finding, routine_count: Int) -> Text {
  claim result == announcement(paragraph, finding) + count_note(routine_count) + opening(paragraph)

  announcement(paragraph, finding) + routine_note(routine_count) + opening(paragraph)
}

fn routine_note(count: Int) -> Text {
  claim result == count_note(count)

  if count == 0 { return "" }
  paragraphs = how_many(count, "paragraph only adds", "paragraphs only add")
  " Under it, {paragraphs} headings to what the old aid said."
}

fn announcement(paragraph: Paragraph, finding: Finding) -> Text {
  claim result == announced(paragraph, finding)

  claim if finding.references is [only] and not finding.may_be_text {
    result.starts_with("Line {finding.line} is {only}.")
  }

  // **Doubt is said in words,** with every choice.
  claim if finding.references.size > 1 {
    result.starts_with(
      "Line {finding.line} is in doubt. It could be {finding.references.join(". Or it could be ")}."
    )
  }

  // **No label is taken as text in silence,** and if it could be a paragraph too, both are said.
  claim if finding.may_be_text {
    if finding.references.is_empty() {
      result.starts_with("Line {finding.line} is {running_text}.")
    } else {
      result.starts_with(
        "Line {finding.line} is in doubt. It could be {finding.references.join(". Or it could be ")}. Or it could be {running_text}."
      )
    }
  }

  // **If the old aid told me something else, I hear what it was.**
  claim if finding.old_reference is some(said) and choice_count(finding) > 0 {
    is_as_old_aid_said(finding) or result.contains("The old aid said {said}.")
  }

  // **No label that's out of order, or outside the scheme, is passed over in silence.**
  claim if finding.order == :out_of_order { result.contains("Its label is out of order.") }
  claim if finding.order == :maybe_out_of_order {
    result.contains("Its label may be out of order.")
  }

  claim if choice_count(finding) == 0 { result.contains("is not in the numbering scheme.") }

  var text = "Line {finding.line} "
  match finding.references {
    [] if finding.may_be_text => text.add("is {running_text}.")
    [] => {
      text.add("has the label {described_label(paragraph)}, which")
      text.add(" is not in the numbering scheme. It has no reference of its own.")
    }
    [only] if not finding.may_be_text => text.add("is {only}.")
    else => {
      text.add("is in doubt. It could be {finding.references.join(". Or it could be ")}.")
      if finding.may_be_text { text.add(" Or it could be {running_text}.") }
    }
  }

  prove text == what_it_is(paragraph, finding)
  if finding.old_reference is some(said) and (finding.is_changed() or finding.is_in_doubt()) {
    text.add(" The old aid said {said}.")
  }

  prove text == what_it_is(paragraph, finding) + old_aid_note(finding)
  match finding.order {
    :in_order => {}
    :maybe_out_of_order => text.add(" Its label may be out of order.")
    :out_of_order => text.add(" Its label is out of order.")
  }

  prove text == what_it_is(paragraph, finding) + old_aid_note(finding) + order_note(finding)
  if finding.missing_before > 0 {
    missing = how_many(finding.missing_before, "paragraph is", "paragraphs are")
    text.add(" This assumes that {missing} missing before it.")
  }

  text
}

fn described_label(paragraph: Paragraph) -> Text {
  claim result == quoted_label(paragraph)

  if paragraph.heading is some(heading) {
    return printf.replace_control_chars(heading.written.replace("\t", " "))
  }

  brackets = if paragraph.is_bracketed { "in brackets" } else { "without brackets" }
  "{printf.replace_control_chars(paragraph.label)} {brackets}"
}

// Returns a sentence with the first words after the label, to tell the paragraph by.
fn opening(paragraph: Paragraph) -> Text {
  // Punctuation is left out where it ends the label or stands alone, but not from a word like .5%.
  (_, body) = unicode.split_prefix_where(paragraph.text[paragraph.label_end..], is_separator)
  words = unicode.words(body).filter(word => not word.chars.all(is_invisible))
  start = words.find_where(word => not word.chars.all(is_separator)) else return ""
  quoted = words[start..].first_items(max_opening_words).join(" ")
  " It begins: {printf.replace_control_chars(trimmed(quoted))}."
}

// Drops any invisible characters at the start, and the punctuation at the end with those in it.
fn trimmed(quoted: Str) -> Text {
  (_, started) = unicode.split_prefix_where(quoted, is_invisible)
  (words, end) =
    unicode.split_suffix_where(started, c => c is '.' | ',' | ';' | ':' | ' ' or is_invisible(c))
  words + unicode.split_prefix_where(end, is_invisible).0
}

fn is_separator(c: Char) -> Bool {
  dashes.is_dash(c) or c is ')' | '.' | ',' | ';' | ':' or is_invisible(c)
}
