// A slow, plain model of the rules in README.md and NOTES.md, which lists every reading. It calls
// none of the program's code, so that a slip there can't change both.

// Every meaning of the labels that the model knows. `kind` is the first label of such a list. A
// label stands at `number` in it, and then at what insertions have `added`, where _ comes before a.
table Sense     | label: Str | kind: Str | number: Int | added: Str | spoken: Str                | is_rare: Bool {
  zero          | "0"        | "1"       | 0           | ""         | "zero"                     | false
  one           | "1"        | "1"       | 1           | ""         | "one"                      | false
  one_0         | "1.0"      | "1"       | 1           | "0"        | "one point zero"           | false
  one_0_2       | "1.0.2"    | "1"       | 1           | "0 2"      | "one point zero point two" | false
  one_1         | "1.1"      | "1"       | 1           | "1"        | "one point one"            | false
  one_1_a       | "1.1A"     | "1"       | 1           | "1 a"      | "one point one A"          | false
  one_3         | "1.3"      | "1"       | 1           | "3"        | "one point three"          | false
  one_za        | "1ZA"      | "1"       | 1           | "_ a"      | "one Z A"                  | false
  one_a         | "1A"       | "1"       | 1           | "a"        | "one A"                    | false
  one_ab        | "1AB"      | "1"       | 1           | "a b"      | "one A B"                  | false
  one_b         | "1B"       | "1"       | 1           | "b"        | "one B"                    | false
  two           | "2"        | "1"       | 2           | ""         | "two"                      | false
  two_point_0   | "2.0"      | "1"       | 2           | "0"        | "two point zero"           | false
  two_point_2   | "2.2"      | "1"       | 2           | "2"        | "two point two"            | false
  a             | "a"        | "a"       | 1           | ""         | "a"                        | false
  aa            | "aa"       | "a"       | 27          | ""         | "a a"                      | true
  a_a           | "aa"       | "a"       | 1           | "a"        | "a a"                      | false
  c             | "c"        | "a"       | 3           | ""         | "c"                        | false
  roman_c       | "c"        | "i"       | 100         | ""         | "one hundred"              | true
  g             | "g"        | "a"       | 7           | ""         | "g"                        | false
  h             | "h"        | "a"       | 8           | ""         | "h"                        | false
  h_a           | "ha"       | "a"       | 8           | "a"        | "h a"                      | false
  h_dash_2      | "h-2"      | "a"       | 8           | "2"        | "h dash two"               | false
  h_i           | "hi"       | "a"       | 8           | "i"        | "h i"                      | true
  i             | "i"        | "a"       | 9           | ""         | "i"                        | false
  roman_i       | "i"        | "i"       | 1           | ""         | "one"                      | false
  i_a           | "ia"       | "a"       | 9           | "a"        | "i a"                      | false
  roman_i_a     | "ia"       | "i"       | 1           | "a"        | "one a"                    | false
  ii            | "ii"       | "a"       | 35          | ""         | "i i"                      | true
  i_i           | "ii"       | "a"       | 9           | "i"        | "i i"                      | true
  roman_ii      | "ii"       | "i"       | 2           | ""         | "two"                      | false
  roman_i_i     | "ii"       | "i"       | 1           | "i"        | "one i"                    | true
  j             | "j"        | "a"       | 10          | ""         | "j"                        | false
  jj            | "jj"       | "a"       | 36          | ""         | "j j"                      | true
  j_j           | "jj"       | "a"       | 10          | "j"        | "j j"                      | true
  l             | "l"        | "a"       | 12          | ""         | "l"                        | false
  roman_l       | "l"        | "i"       | 50          | ""         | "fifty"                    | true
  t             | "t"        | "a"       | 20          | ""         | "t"                        | false
  u             | "u"        | "a"       | 21          | ""         | "u"                        | false
  v             | "v"        | "a"       | 22          | ""         | "v"                        | false
  roman_v       | "v"        | "i"       | 5           | ""         | "five"                     | false
  roman_viii    | "viii"     | "i"       | 8           | ""         | "eight"                    | false
  roman_vii_i   | "viii"     | "i"       | 7           | "i"        | "seven i"                  | true
  roman_vi_ii   | "viii"     | "i"       | 6           | "i i"      | "six i i"                  | true
  x             | "x"        | "a"       | 24          | ""         | "x"                        | false
  roman_x       | "x"        | "i"       | 10          | ""         | "ten"                      | false
  roman_xlix    | "xlix"     | "i"       | 49          | ""         | "forty nine"               | false
  roman_xli_x   | "xlix"     | "i"       | 41          | "x"        | "forty one x"              | true
  roman_xl_ix   | "xlix"     | "i"       | 40          | "i x"      | "forty i x"                | true
  xx            | "xx"       | "a"       | 50          | ""         | "x x"                      | true
  x_x           | "xx"       | "a"       | 24          | "x"        | "x x"                      | true
  roman_xx      | "xx"       | "i"       | 20          | ""         | "twenty"                   | false
  roman_x_x     | "xx"       | "i"       | 10          | "x"        | "ten x"                    | true
  z             | "z"        | "a"       | 26          | ""         | "z"                        | false
  z_a           | "za"       | "a"       | 26          | "a"        | "z a"                      | false
  before_a      | "za"       | "a"       | 0           | "a"        | "z a"                      | false
  big_a         | "A"        | "A"       | 1           | ""         | "A"                        | false
  big_a_dash_1  | "A-1"      | "A"       | 1           | "1"        | "A dash one"               | false
  big_b         | "B"        | "A"       | 2           | ""         | "B"                        | false
  big_h         | "H"        | "A"       | 8           | ""         | "H"                        | false
  big_i         | "I"        | "A"       | 9           | ""         | "I"                        | false
  big_roman_i   | "I"        | "I"       | 1           | ""         | "one"                      | false
  big_i_a       | "IA"       | "A"       | 9           | "a"        | "I A"                      | false
  big_roman_i_a | "IA"       | "I"       | 1           | "a"        | "one A"                    | false
  big_ii        | "II"       | "A"       | 35          | ""         | "I I"                      | true
  big_i_i       | "II"       | "A"       | 9           | "i"        | "I I"                      | true
  big_roman_ii  | "II"       | "I"       | 2           | ""         | "two"                      | false
  big_roman_i_i | "II"       | "I"       | 1           | "i"        | "one I"                    | true
  big_l         | "L"        | "A"       | 12          | ""         | "L"                        | false
  big_roman_l   | "L"        | "I"       | 50          | ""         | "fifty"                    | true
}

// Labels that get in each other's way, written as helpers.labels_in takes them.
pub table Family | labels: Str {
  inserted       | "h i j ha h-2 ia a za z"
  numbered       | "1. 1A. 1ZA. 1AB. 2. 2.2. 0. 1 1A a"
  pointed        | "0. 1. 1.0. 1.0.2. 1.1. 1.1A. 1.3. 1ZA. 1B. 2.0."
  doubled        | "a t u z aa hi ii jj xx i"
  high_numerals  | "a c l i viii xlix x xx"
  capital        | "A H I IA L a h i 1."
  outside_scheme | "h i j 1. 1 A h. i. 1000000000"
  attached       | "Schedule_1 Schedule_1A Schedule_2 Exhibit_A Exhibit_A-1 Exhibit_I Exhibit_II Part_2 2. a"
  divided        | "Part_1 Part_2 Part_B Article_I Article_II Article_L Schedule_1 2.2. 2 i"
}

pub table Layout | declaration: Str {
  usual          | "section (1), paragraph (a), item (i)"
  repeating      | "paragraph (a), rule (1), item (i), clause (1), point (a)"
  dotted         | "section 1., paragraph (a), item (i)"
  capitals       | "title (I), section 1., paragraph (a), rule (A), item (i)"
  numerals       | "regulation 1., item (i)"
}

pub table Mark | text: Str {
  fresh        | ""
  wrapped      | "?"
  same_line    | "+"
}

// What a reading makes of one label. The reference is "text" for running text.
pub data Verdict { reference: Text, out_of_order: Int = 0, missing: Int = 0 }

// `open` has the latest paragraph at each level, until one at an outer level closes it.
// `restarts` counts the times that a list went back to its first label from a later one.
// `latest` has the same, but is never closed, since an attachment's list goes on from there.
data Reading {
  open: List<Sense?>,
  latest: List<Sense?>,
  verdicts: List<Verdict>,
  restarts: Int = 0,
}

data Level { name: Str, first_label: Str }

// Every layout starts with two levels of attachments, and then two of divisions.
const headings = "schedule Schedule_1, exhibit Exhibit_A, part Part_1, article Article_I"
const first_division = 2
const outermost = 4

fn levels_of(layout: Layout) -> List<Level> {
  (headings.split(',').list() + layout.declaration.split(',').list()).map(part => {
    (name, first_label) = part.trim().cut(' ')
    Level { name, first_label: first_label else panic("a level has a first label") }
  })
}

pub fn label_of(word: Str) -> Str { word.cut('_').1 else word.trim_chars(ascii_set("?+.")) }

// Puts a label after a heading's word, before a dot or in brackets, as `word` is.
pub fn written_like(word: Str, label: Str) -> Text {
  if word.cut('_') is (name, some(_)) { return "{name.trim_chars(ascii_set("?+"))}_{label}" }
  if word.ends_with(".") { "{label}." } else { "({label})" }
}

// Returns each level that could have written the word, with what it would mean there.
fn senses_of(levels: [Level], word: Str) -> List<(Int, Sense)> {
  label = label_of(word)
  var found = List<(Int, Sense)>()
  for index, level in levels {
    for sense in Sense.all {
      if sense.label != label or written_like(word, sense.kind) != level.first_label { continue }

      // In a heading, II is the numeral two or nothing.
      if index >= outermost or label != "II" or sense == :big_roman_ii {
        found.push((index, sense))
      }
    }
  }

  found
}

// Each part says whether it's an added letter, and then gives its count. So positions sort as
// labels do, with added numbers first.
type Position = List<(Bool, Int)>

fn position_of(sense: Sense?) -> Position {
  known = sense else return []
  var position: Position = [(false, known.number)]
  for part in known.added.words() {
    letter = "_abcdefghijklmnopqrstuvwxyz".find(part[0])
    position.push((letter is not none, letter else part.to_int() else panic("it's a number")))
  }

  position
}

// Returns the labels that a full list has up to this one. For 2B they're 1, 2, 2A and 2B. A list
// needn't have a 0, so for 2.0 they're just 1 and 2, and the last stands for it.
fn labels_up_to(own: Position) -> List<Position> {
  var labels = List<Position>()
  for at, (is_letter, count) in own {
    for earlier in 1..=count { labels.push(own[..at] + [(is_letter, earlier)]) }
  }

  labels
}

fn none_open(levels: [Level]) -> List<Sense?> { List.filled_by(levels.size, _ => none) }

fn opened(open: [Sense?], level: Int, sense: Sense) -> List<Sense?> {
  var after = List<Sense?>()
  if level < first_division { after.grow_to(level, none) } else { after.extend(open[..level]) }
  after.push(sense)
  after.grow_to(open.size, none)
  after
}

fn said(levels: [Level], open: [Sense?]) -> Text {
  var parts = List<Text>()
  for index, level in levels {
    if open[index] is some(sense) { parts.push("{level.name} {sense.spoken}") }
  }

  parts.join(", ")
}

fn verdict_on(
  levels: [Level],
  open: [Sense?],
  before: Sense?,
  level: Int,
  sense: Sense,
) -> Verdict {
  previous = position_of(before)
  own = position_of(sense)
  var missing = max(labels_up_to(own).count(other => previous < other) - 1, 0)
  for outer in reverse outermost..=level {
    if open[outer] is not none { break }
    if outer < level { missing += 1 }
  }

  is_in_division = any outer in first_division..min(level, outermost) { open[outer] is not none }
  runs_on = level < outermost or (level == outermost and sense.kind == "1")
  if before is none and is_in_division and runs_on { missing = 0 }

  out_of_order = if own <= previous { 1 } else { 0 }
  Verdict { reference: said(levels, opened(open, level, sense)), out_of_order, missing }
}

// Returns every way for a reading to take one more label.
fn continued(levels: [Level], reading: Reading, word: Str) -> List<Reading> {
  Reading { open, latest, verdicts, restarts } = reading
  as_text = Reading { ..reading, verdicts: verdicts + [Verdict { reference: "text" }] }
  if word.starts_with("+") and verdicts.last()?.reference == "text" { return [as_text] }

  var longer: List<Reading> = if word.starts_with("?") { [as_text] } else { [] }
  senses = senses_of(levels, word)
  if senses.is_empty() {
    longer.push(Reading {
      ..reading,
      verdicts: verdicts + [Verdict { reference: said(levels, open) }],
    })
  }

  for (level, sense) in senses {
    before = if level < first_division { latest[level] } else { open[level] }
    verdict = verdict_on(levels, open, before, level, sense)
    if sense.is_rare and senses.any(other => not other.1.is_rare) {
      is_among_rare = before?.is_rare == true
      if verdict.out_of_order > 0 or not (verdict.missing <= 5 or is_among_rare) { continue }
    }

    is_restart = sense.label == sense.kind and position_of(before) > position_of(sense)
    var now_latest = copy latest
    now_latest[level] = sense
    longer.push(Reading {
      open: opened(open, level, sense),
      latest: now_latest,
      verdicts: verdicts + [verdict],
      restarts: restarts + if is_restart { 1 } else { 0 },
    })
  }

  longer
}

// A restart is weighed as one missing paragraph, instead of as a label out of order.
fn Reading.cost(self) -> (Int, Int) {
  (@verdicts.sum(it => it.out_of_order) - @restarts, @verdicts.sum(it => it.missing) + @restarts)
}

// Returns what the fitting readings make of each label in a line such as "4. h ?a +i".
pub fn verdicts(layout: Layout, labels: Str, extra_deletions: Int) -> List<Set<Verdict>> {
  levels = levels_of(layout)
  var all: List<Reading> = [
    Reading { open: none_open(levels), latest: none_open(levels), verdicts: [] },
  ]
  for word in labels.words() {
    all = all.flat_map(reading => continued(levels, reading, word))
  }

  best = all.map(it => it.cost()).min() else panic("there's no reading")
  fitting = all.filter(it => it.cost().0 == best.0 and it.cost().1 <= best.1 + extra_deletions)
  List.filled_by(labels.words().count(), at => Set.of(fitting.map(it => it.verdicts[at])))
}

// Returns the old aid's reference for each label. It looks at one label at a time, and takes any
// that's short and starts with i, v or x for a Roman numeral if it can. It spells a label that
// means nothing at that level, and knows no headings.
pub fn old_references(layout: Layout, labels: Str) -> List<Text?> {
  levels = levels_of(layout)
  var open = List<(Int, Text)>(), references = List<Text?>()
  for word in labels.words() {
    label = label_of(word)
    kinds = match label[0] {
      _ if word.has('_') => ""
      '0'..='9' => "1"
      'i' | 'v' | 'x' if label != "xlix" => "ia"
      'I' => "IA"
      'L' => "AI"
      'A'..='Z' => "A"
      'c' | 'l' | 'x' => "ai"
      else => "a"
    }

    guesses = kinds.char_list().filter_map(kind => {
      levels.find_where(level => level.first_label == written_like(word, "{kind}"))
    })

    if guesses.first() is some(level) {
      sense = senses_of(levels, word).first_where(it => it.0 == level)
      spoken = if sense is some(it) { it.1.spoken } else { spelling(label) }
      open.retain(outer => outer.0 < level)
      open.push((level, "{levels[level].name} {spoken}"))
      references.push(open.map(it => it.1).join(", "))
    } else {
      references.push(none)
    }
  }

  references
}

fn spelling(label: Str) -> Str {
  match label {
    "xlix" => "x l i x"
    "1000000000" => "one zero zero zero zero zero zero zero zero zero"
    else => panic("every other label has a meaning at the level that's guessed")
  }
}

// Returns, for each label whose entry --brief drops, the heading that counts it.
pub fn counting_headings(layout: Layout, labels: Str, extra_deletions: Int) -> List<Int?> {
  words = labels.words().list()
  heading_levels = levels_of(layout).first_items(outermost).map(level => "{level.name} ")
  all = verdicts(layout, labels, extra_deletions).map(choices => choices.keys())
  old_aid = old_references(layout, labels)
  List.filled_by(words.size, index => {
    [only] = Set.of(all[index].map(it => it.reference)).keys() else return none
    parts = only.split_text(", ").list()
    own = parts.filter(part => not heading_levels.any(name => part.starts_with(name)))
    if own.size == parts.size or old_aid[index] != own.join(", ") { return none }
    if not is_in_scheme(layout, words[index]) { return none }
    if all[index].any(it => it.out_of_order > 0) { return none }
    if index > 0 and all[index].all(it => it.missing >= 20) { return none }

    for at in reverse 0..index {
      has_reference = is_in_scheme(layout, words[at]) and all[at].any(it => it.reference != "text")
      if words[at].has('_') and has_reference { return at }
    }

    panic("a reference with headings comes after one")
  })
}

pub fn is_in_scheme(layout: Layout, word: Str) -> Bool {
  not senses_of(levels_of(layout), word).is_empty()
}

pub type Picks = List<(Mark, u8)> where it.size <= 6

// Returns a line of labels from a family.
pub fn picked(family: Family, picks: Picks) -> Text {
  words = family.labels.words().list()
  picks.map(((mark, pick)) => "{mark.text}{words[Int(pick) % words.size]}").join(" ")
}

// Returns every line of `size` labels from these.
pub fn sequences(labels: Str, size: Int) -> List<Text> {
  var lines: List<Text> = [""]
  for _ in 0..size {
    lines = lines.flat_map(line => labels.words().map(word => "{line} {word}"))
  }

  lines
}
