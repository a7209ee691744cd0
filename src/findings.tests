// How the readings that fit are summed up for each paragraph.
import ./helpers { examined, with_headings }
import ./model { Family, Layout, Picks }

test "a letter that the old aid took for a numeral changes, with what's inside it" {
  found = examined("4. Rent\n(h) x\n(i) x\n(i) x\n(ii) x\n(j) x").found
  expect found.map(it => it.is_changed()) == [false, false, true, true, true, false]
  expect found[4].references == ["section four, paragraph i, item two"]
  expect found[4].old_reference == "section four, paragraph h, item two"
}

test "a doubt is kept even if the old guess is one of the choices" {
  last = examined("(h) x\n(i) x").found[1]
  expect last.is_in_doubt() and last.references == ["paragraph i", "paragraph h, item one"]
}

test "two readings that sound the same aren't a doubt" {
  expect examined("(z) x\n(za) x\n(za) x").found.all(it => not it.is_in_doubt())
}

test "gaps, labels out of order and labels outside the scheme are noted" {
  found = examined("(a) x\n(e) x\n(A) x\n(e) x").found
  expect found.map(it => it.missing_before) == [1, 3, 0, 0]  // The first has no section.
  expect found.map(it => it.is_outside_scheme()) == [false, false, true, false]
  expect found.map(it => it.order) == [:in_order, :in_order, :in_order, :out_of_order]
}

// The rest of this file writes documents, and compares all that's found in them with the model. So
// it covers what the proofs take as given, from finding the labels to the old aid's guesses.
pub table Ending | text: Str {
  unix           | "\n"
  windows        | "\r\n"
  old_mac        | "\r"
}

// `words` has the labels as the model takes them, and `lines` has each one's line number.
pub data Draft { source: Text, words: List<Text>, lines: List<Int> }

pub fn draft(labels: Str, ending: Ending) -> Draft {
  var written = Draft { source: "Lease", words: [], lines: [] }, line = 1
  for word in labels.words() {
    // Any label in brackets can follow another on its line, but few before a dot can, and no
    // heading.
    is_heading = word.has('_')
    shares_line = word.starts_with("+") and not word.ends_with(".") and not is_heading and line > 1
    if word.starts_with("?") {
      written.source.add(" See paragraph{ending.text}")
      line += 1
    } else if not shares_line {
      written.source.add(" Pay.{ending.text}{ending.text}")
      line += 2
    }

    written.source.add(model.written_like(word, model.label_of(word)).replace("_", " "))
    if is_heading { written.source.add(" ") }
    written.words.push(if shares_line { word } else { word.trim_prefix("+") })
    written.lines.push(line)
  }

  written
}

fn expect_as_model(layout: Layout, labels: Str, ending: Ending, extra_deletions: u32) {
  Draft { source, words, lines } = draft(labels, ending)
  declared = helpers.scheme_for(layout.declaration, labels)
  found = examined(source, declared, extra_deletions).found
  expect found.size == words.size

  old_references = model.old_references(layout, words.join(" "))
  for index, choices in model.verdicts(layout, words.join(" "), extra_deletions) {
    verdicts = choices.keys()
    heard = if model.is_in_scheme(layout, words[index]) {
      Set.of(verdicts.map(it => it.reference)).keys().sorted()
    } else {
      []
    }

    expected = Finding {
      line: lines[index],
      references: heard.filter(it => it != "text"),
      may_be_text: heard.has("text"),
      old_reference: old_references[index],
      order: match (
        verdicts.any(it => it.out_of_order == 0),
        verdicts.any(it => it.out_of_order > 0),
      ) {
        (_, false) => :in_order
        (true, true) => :maybe_out_of_order
        (false, true) => :out_of_order
      },
      missing_before: verdicts.map(it => it.missing).min() else panic("no reading fits"),
    }

    // The source is there to be shown if it fails.
    expect (source, Finding { ..found[index], references: found[index].references.sorted() })
      == (source, expected)
  }
}

test "a document's findings agree with the model" (picks: Picks, ending: Ending, extra: u8) {
  for layout in Layout.all {
    for family in Family.all {
      expect_as_model(layout, model.picked(family, picks), ending, u32(extra % 3))
    }
  }
}

test "they agree for every pair of labels from one family" {
  layout = each(Layout.all)
  for labels in model.sequences(each(Family.all).labels, 2) {
    expect_as_model(layout, labels, :unix, 0)
  }
}
