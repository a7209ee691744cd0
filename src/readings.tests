import ./helpers
import ./scheme { Scheme }

// Returns each label's possible references, sorted. One of them may be "text".
fn references(declared: Scheme, labels: Str, extra_deletions: u32 = 0) -> List<List<Text>> {
  fitting_steps(helpers.labels_in(declared, labels), extra_deletions).map(found => {
    said = found.map(step => if step.to.is_text { "text" } else { declared.say(step.to.reference) })
    Set.of(said).keys().sorted()
  })
}

// Calls a paragraph P, an item I and text T, and puts a bar between the choices of a label in
// doubt.
fn levels(labels: Str, extra_deletions: u32 = 0) -> Text {
  fitting_steps(helpers.labels_in(helpers.usual_scheme(), labels), extra_deletions)
    .map(found => {
      names = found.map(step => {
        if step.to.is_text {
          'T'
        } else {
          "SPI"[step.to.reference[step.to.reference.size - 1].level]
        }
      })

      Set.of(names.map(name => "{Char(name)}")).keys().sorted().join("|")
    })
    .join(" ")
}

test "the labels on both sides settle what i is" {
  expect levels("g h i j") == "P P P P"
  expect levels("g h i ii") == "P P I I"
  expect levels("a i b") == "P I P"
  expect levels("h i ii i j") == "P I I P P"
  expect levels("h i i ii j") == "P P I I P"
  expect levels("u i ii iii iv v w x y") == "P I I I I P P P P"
  expect levels("u i ii iii iv v v") == "P I I I I I P"
}

test "a doubt stays when nothing settles it" {
  expect levels("4. h i") == "S P I|P"
  expect levels("4. h i 5. a") == "S P I|P S P"
  expect levels("h i i") == "P I|P I|P"
  expect levels("h i ii j") == "P I|P I P"
}

test "inserted and deleted paragraphs are allowed for" {
  expect levels("g i j") == "P P P"
  expect levels("h i k") == "P P P"
  expect levels("h ha i ia j") == "P P P P P"
  expect levels("h i ia ii") == "P I I I"
  expect levels("a i iii b") == "P I I P"
  expect levels("4. i ii") == "S I I"
}

test "letters go on after z, even past a long gap" {
  expect levels("z aa hh ii jj") == "P P P P P"
  expect levels("z aa hh i ii ii jj") == "P P P I I P P"

  // Every meaning of jj is rare, and its list is among rare labels all the same.
  expect levels("z aa jj xx yy") == "P P P P P"
}

test "extra deletions widen the doubt" {
  expect levels("g i") == "P I"
  expect levels("g i", 1) == "P I|P"
  expect levels("h i j", 1) == "P I|P P"
}

test "a label out of order doesn't spoil the rest" {
  expect levels("1. 2. 1. a b c c d h i j") == "S S S P P P P P P P P"
}

test "running text is weighed with the other readings" {
  expect levels("1. a ?7. b") == "S P T P"
  expect levels("1. ?a b") == "S P P"
  expect levels("1. ?a b", 1) == "S P|T P"
  expect levels("1. a ?b 2.") == "S P P|T S"
  expect levels("1. a ?c 2.") == "S P T S"
  expect levels("1. a ?c 2.", 1) == "S P P|T S"
}

test "a line's labels are all text, or none is" {
  expect levels("1. a ?a +i ii") == "S P T T I"
  expect levels("1. a ?b +v c") == "S P T T P"
  expect levels("1. a ?b +i ii") == "S P P I I"
}

expect levels("") == ""

// The rest of this file is a model, which tries every level for every label, and text for each line
// that may be. The labels' numbers are written out here, and are 0 where a label isn't of that
// kind.
table Sample | text: Str | digit: Int | letter: Int | numeral: Int {
  one        | "1"       | 1          | 0           | 0
  two        | "2"       | 2          | 0           | 0
  a          | "a"       | 0          | 1           | 0
  g          | "g"       | 0          | 7           | 0
  h          | "h"       | 0          | 8           | 0
  i          | "i"       | 0          | 9           | 1
  j          | "j"       | 0          | 10          | 0
  u          | "u"       | 0          | 21          | 0
  v          | "v"       | 0          | 22          | 5
  x          | "x"       | 0          | 24          | 10
  viii       | "viii"    | 0          | 0           | 8
}

table Layout | declaration: Str                       | kinds: Str {
  usual      | "section (1), paragraph (a), item (i)" | "1ai"
  repeating  | "paragraph (a), rule (1), item (i), clause (1), point (a)" | "a1i1a"
}

table Mark  | text: Str {
  fresh     | ""
  wrapped   | "?"
  same_line | "+"
}

const text_level = -1

data ModelReading { references: List<Text>, out_of_order: Int, missing: Int }

fn number_as(label: Sample, kind: u8) -> Int {
  if kind == '1' { label.digit } else if kind == 'a' { label.letter } else { label.numeral }
}

fn model_reading(layout: Layout, labels: [Sample], chosen_levels: [Int]) -> ModelReading {
  names = layout.declaration.split(',').map(part => part.trim().cut(' ').0)
  var reading = ModelReading { references: [], out_of_order: 0, missing: 0 }
  var counters = List.filled(names.size, 0), spoken: List<Text> = List.filled(names.size, "")
  for index, label in labels {
    level = chosen_levels[index]
    if level == text_level {
      reading.references.push("text")
      continue
    }

    number = number_as(label, layout.kinds[level])
    if number <= counters[level] {
      reading.out_of_order += 1
    } else {
      reading.missing += number - counters[level] - 1
    }

    if counters[level] == 0 {
      for outer in reverse 0..level {
        if counters[outer] > 0 { break }
        reading.missing += 1
      }
    }

    for inner in level..names.size {
      counters[inner] = 0
      spoken[inner] = ""
    }

    counters[level] = number
    words = ["", "one", "two", "", "", "five", "", "", "eight", "", "ten"]
    spoken[level] =
      "{names[level]} {if layout.kinds[level] == 'a' { label.text } else { words[number] }}"
    reading.references.push(spoken.filter(part => part != "").join(", "))
  }

  reading
}

// Text has to be the whole of a line that's marked as wrapped.
fn is_allowed(marks: [Mark], chosen_levels: [Int]) -> Bool {
  var is_text = false
  for index, mark in marks {
    if mark != :same_line {
      is_text = mark == :wrapped and chosen_levels[index] == text_level
    }

    if is_text != (chosen_levels[index] == text_level) { return false }
  }

  true
}

fn model(
  layout: Layout,
  labels: [Sample],
  marks: [Mark],
  extra_deletions: Int,
) -> List<List<Text>> {
  var choices: List<List<Int>> = [[]]
  for index, label in labels {
    var longer = choices.map(chosen => chosen + [text_level])
    for level, kind in layout.kinds.bytes {
      if number_as(label, kind) > 0 { longer.append(choices.map(chosen => chosen + [level])) }
    }

    choices = longer.filter(chosen => is_allowed(marks[..index + 1], chosen))
  }

  all = choices.map(chosen => model_reading(layout, labels, chosen))
  best = all.min_by(it => (it.out_of_order, it.missing)) else panic("there's no reading")
  fitting = all.filter(it => {
    it.out_of_order == best.out_of_order and it.missing <= best.missing + extra_deletions
  })

  List.filled_by(labels.size, at => Set.of(fitting.map(it => it.references[at])).keys().sorted())
}

fn expect_as_model(layout: Layout, labels: [Sample], marks: [Mark], extra_deletions: u32) {
  line = List.filled_by(labels.size, at => "{marks[at].text}{labels[at].text}").join(" ")
  expect references(Scheme.parse(layout.declaration), line, extra_deletions)
    == model(layout, labels, marks, extra_deletions)
}

type FewLabels = List<Sample> where it.size <= 8
type FewMarked = List<(Mark, Sample)> where it.size <= 7

test "the search agrees with trying every reading" (layout: Layout, labels: FewLabels, extra: u8) {
  marks = labels.map(_ => Mark.fresh)
  expect_as_model(layout, labels, marks, u32(extra))
  expect_as_model(layout, labels, marks, 0)
}

test "it agrees when lines may be running text" (layout: Layout, marked: FewMarked, extra: u8) {
  labels = marked.map(it => it.1)
  marks = marked.map(it => it.0)
  expect_as_model(layout, labels, marks, u32(extra))
  expect_as_model(layout, labels, marks, 0)
}

test "the search agrees on every sequence of five labels around i" {
  around = [Sample.one, Sample.g, Sample.h, Sample.i, Sample.j]
  for code in 0..around.size.pow(5) {
    labels = List.filled_by(5, at => around[code / around.size.pow(at) % around.size])
    expect_as_model(:usual, labels, labels.map(_ => Mark.fresh), u32(code % 2))
  }
}
