// Which readings fit, and --extra-deletions.
import server/scenarios { CommandResult, run_command }
import ./helpers
import ./main { with_tool }
import ./model { Family, Layout, Mark, Picks, Verdict }
import ./scheme

// Calls a paragraph P, an item I and text T, and puts a bar between the choices of a label in
// doubt.
pub fn levels(labels: Str, extra_deletions: u32 = 0) -> Text {
  fitting_steps(helpers.labels_in(helpers.usual_scheme(), labels), extra_deletions)
    .map(found => {
      names = found.map(step => {
        if step.to.is_text {
          'T'
        } else {
          "SPI"[step.to.reference[step.to.reference.size - 1].level]
        }
      })

      Set.of(names.map(name => "{Char(name)}")).keys().sorted().join("|")
    })
    .join(" ")
}

test "the labels on both sides settle what i is" {
  expect levels("g h i j") == "P P P P"
  expect levels("g h i ii") == "P P I I"
  expect levels("a i b") == "P I P"
  expect levels("h i ii i j") == "P I I P P"
  expect levels("h i i ii j") == "P P I I P"
  expect levels("u i ii iii iv v w x y") == "P I I I I P P P P"
  expect levels("u i ii iii iv v v") == "P I I I I I P"
}

test "a doubt stays when nothing settles it" {
  expect levels("4. h i") == "S P I|P"
  expect levels("4. h i 5. a") == "S P I|P S P"
  expect levels("h i i") == "P I|P I|P"
  expect levels("h i ii j") == "P I|P I P"
}

test "inserted and deleted paragraphs are allowed for" {
  expect levels("g i j") == "P P P"
  expect levels("h i k") == "P P P"
  expect levels("h ha i ia j") == "P P P P P"
  expect levels("h i ia ii") == "P I I I"
  expect levels("a i iii b") == "P I I P"
  expect levels("4. i ii") == "S I I"
}

test "letters go on after z, even past a long gap" {
  expect levels("z aa hh ii jj") == "P P P P P"
  expect levels("z aa hh i ii ii jj") == "P P P I I P P"

  // Every meaning of jj is rare, and its list is among rare labels all the same.
  expect levels("z aa jj xx yy") == "P P P P P"
}

test "extra deletions widen the doubt" {
  expect levels("g i") == "P I"
  expect levels("g i", 1) == "P I|P"
  expect levels("h i j", 1) == "P I|P P"
}

test "--extra-deletions does that for the command" with scenarios {
  with_tool(() => {
    expect run_command("lease --extra-deletions 1").stdout.contains("Line 3 is in doubt.")
  })
}

test "one extra deletion puts an i after g in doubt" with scenarios {
  input = "1. Duties\n(g) Pay.\n(i) Insure.\n2. Term\n"
  expected = """
    Checked 4 labeled paragraphs. No reference has changed. 1 reference is in doubt.
    Line 3 is in doubt. It could be section one, paragraph i. Or it could be section one, paragraph g, item one. The old aid said section one, paragraph g, item one. It begins: Insure.

    """
  with_tool(() => {
    scenarios.write_file("lease.txt", input)
    expect run_command("--extra-deletions 1 lease.txt") == CommandResult { stdout: expected }
  })
}

test "a label out of order doesn't spoil the rest" {
  expect levels("1. 2. 1. a b c c d h i j") == "S S S P P P P P P P P"
}

expect levels("") == ""

// The rest of this file compares each label's references and costs with the model's.
fn expect_as_model(layout: Layout, labels: Str, extra_deletions: u32) {
  declared = helpers.scheme_for(layout.declaration, labels)
  expected = model.verdicts(layout, labels, extra_deletions)
  for pruning in [Pruning.off, :on] {
    fitting = fitting_steps(helpers.labels_in(declared, labels), extra_deletions, pruning)
    verdicts = fitting.map(found => {
      Set.of(found.map(step => Verdict {
        reference: if step.to.is_text { "text" } else { declared.say(step.to.reference) },
        out_of_order: step.cost.out_of_order,
        missing: step.cost.missing,
      }))
    })

    // The labels are there to be shown if it fails.
    expect (labels, verdicts) == (labels, expected)
  }
}

table Sample | text: Str {
  one        | "1"
  two        | "2"
  a          | "a"
  g          | "g"
  h          | "h"
  i          | "i"
  j          | "j"
  u          | "u"
  v          | "v"
  x          | "x"
  viii       | "viii"
}

type FewLabels = List<Sample> where it.size <= 8
type FewMarked = List<(Mark, Sample)> where it.size <= 7

fn expect_as_model_in_any_layout(labels: Str, extra_deletions: u32) {
  for layout in Layout.all {
    expect_as_model(layout, labels, extra_deletions)
    expect_as_model(layout, labels, 0)
  }
}

test "the search agrees with trying every reading" (labels: FewLabels, extra: u8) {
  expect_as_model_in_any_layout(labels.map(label => "{label.text}").join(" "), u32(extra))
}

test "it agrees when lines may be running text" (marked: FewMarked, extra: u8) {
  line = marked.map(((mark, label)) => "{mark.text}{label.text}").join(" ")
  expect_as_model_in_any_layout(line, u32(extra))
}

test "the search agrees on every sequence of five labels around i" {
  for index, line in model.sequences("1 g h i j", 5) {
    expect_as_model(:usual, line, u32(index % 2))
  }
}

test "it agrees on inserted, rare, capital and outside labels" (picks: Picks, extra: u8) {
  for family in Family.all {
    expect_as_model_in_any_layout(model.picked(family, picks), u32(extra))
  }
}

test "it agrees on every sequence of three labels from one family" {
  layout = each(Layout.all)
  for line in model.sequences(each(Family.all).labels, 3) {
    expect_as_model(layout, line, 0)
    expect_as_model(layout, line, 1000)
  }
}

test "it agrees on every sequence of four headings and sections, wrapped or not" {
  labels = "Schedule_1 ?Schedule_1 ?Schedule_2 ?Exhibit_A ?Part_1 Article_II 1. 2."
  for index, line in model.sequences(labels, 4) { expect_as_model(:dotted, line, u32(index % 2)) }
}

type Mentions = List<u8> where it.size <= 16

// The model can't list enough readings to have more states than `beam_width`.
test "pruning drops no step from a longer run of mentions" (picks: Mentions, extra: u8) {
  declared =
    scheme.Scheme.parse(scheme.default_declaration, attachments: "rider 1, plan 1, annex 1")
  words =
    "?Rider_1 ?Rider_2 ?Plan_1 ?Plan_3 ?Annex_1 ?Annex_2 Rider_1 Plan_2 Annex_3 1. 2. a b".words()
      .list()
  line = "?Rider_3 ?Plan_2 ?Annex_3 " + picks.map(pick => words[Int(pick) % words.size]).join(" ")
  labels = helpers.labels_in(declared, line)
  (pruned, plain) =
    (fitting_steps(labels, u32(extra % 4), :on), fitting_steps(labels, u32(extra % 4), :off))
  expect (line, pruned.map(found => Set.of(found))) == (line, plain.map(found => Set.of(found)))
}
