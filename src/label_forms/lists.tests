// Each form of a label is found, in lists of every kind, and prose that looks like one isn't.
import unicode
import ../helpers { Examined, examined, expect_labels, split }
import ../labels { Counter }
import ../samples { Form, nth_label }
import ../scheme { Scheme }

test "a section can be written in several ways" {
  for line in [
    "4. Rent",
    "4.",
    "Section 4",
    "Section 4. Rent",
    "SEC. 4. RENT",
    "§ 4 Rent",
    "Section 4: rent",
    "Section 4 - Rent",
    "\u{feff}4. Rent",
    "\u{c}4. Rent",
  ] {
    expect_labels(line, "4.")
  }
}

test "prose has no labels" {
  for line in [
    "",
    "Section 4 of the Act",
    "Section 4(a) applies",
    "4.1 million",
    "30 days",
    "(which) is",
    "(a), and",
    "i.e. rent",
    "see (a) above",
    "any) of it",
    "it. Then",
    "ill. Then",
    "5.30pm. Then",
    "2.5kg Sugar",
    "pp. 4",
    "ss. 4 and 5",
    "(lien) or",
  ] {
    expect_labels(line, "")
  }
}

test "a clause can begin with a single quotation mark or an accented capital" {
  for wording in ["‘Rent’ means", "Échéance"] {
    expect examined("1.1 Terms\n1.2 {wording}\n(a) x").found.last()?.references
      == ["section one point two, paragraph a"]
  }
}

// Returns each capital letter that Python 3.11 knows.
fn capitals() -> List<Char> {
  var all = List<Char>()
  for range in (unicode.category_ranges("Lu") else panic("it's a category")).chunks(2) {
    for code in range[0]..=range[1] {
      is_newer = code is 0x1c89 | 0xa7cb | 0xa7cc | 0xa7ce | 0xa7d2 | 0xa7d4 | 0xa7da | 0xa7dc
        or code is 0x10d50..=0x10d65 | 0x16ea0..=0x16eb8
      if not is_newer { all.push(Char.of(u32(code)) else panic("it's a character")) }
    }
  }

  all
}

test "any capital or opening quotation mark does as well as another" {
  expect capitals().size == 1831
  for start in capitals() + "\"'“‘".char_list() {
    for before in ["4.1 ", "Section 4 ", "§ 4 ", "4. ", "(b) ", "(b)", "b) "] {
      expect (before, start, split("{before}{start}ent").paragraphs.size) == (before, start, 1)
    }

    expect_labels("4. Rent. (a) {start}ent", "4. (a)")
  }

  for capital in capitals() { expect_labels("b){capital}ent", "(b)") }
}

// Expects `source` to be one list, with just these labels, each in order and with its own
// reference.
fn expect_list(source: Str, first_label: Str, labels: [Text]) {
  declared = Scheme.parse("rule {first_label}")
  Examined { document, found } = examined(source, declared)
  expect document.paragraphs.map(it => it.label) == labels
  expect found.all(it => it.order == :in_order and not it.references.is_empty())
  expect Set.of(found.map(it => it.references)).size == labels.size
}

test "each label of a long list is found, however it counts and is written" {
  counter = each(Counter.all)
  form = each(Form.all)
  labels = List.filled_by(99, at => nth_label(counter, at + 1))
  source = labels.map(label => form.line(label)).join("")
  expect_list(source, "{form.before}{counter.first}{form.after}", labels)
}

// Inserted labels.

test "an inserted label is found in each form" {
  expect_labels(
    "4A. x\n4.1 Rent\n4.2. x\n(ha) x\n(h-1) x\n(h.1) x\n(viiia) x\nb) x\nc. x",
    "4A. 4.1. 4.2. (ha) (h-1) (h.1) (viiia) (b) c.",
  )
}

test "an inserted label, or one late in a long list, has its own paragraphs" {
  expect examined("1. Rent\n1.1 Pay\n1.1A Interest\n(a) x").found.last()?.references
    == ["section one point one A, paragraph a"]
  expect examined("4A. Rent\n4A.1 Pay\n(a) x").found.last()?.references
    == ["section four A point one, paragraph a"]
  expect examined("§ 2.10b-5 Fraud\n(a) x").found.last()?.references
    == ["section two point ten b dash five, paragraph a"]
  expect examined("z) x\naa) x\ni) x").found.last()?.references == ["paragraph a a, item one"]
  expect examined("(zzz) x\n(aaaa) x\n(i) x").found.last()?.references
    == ["paragraph a a a a, item one"]
  expect examined("(a) x\n(i) x\n(ii) x\n(iiza) x").found.last()?.references
    == ["paragraph a, item two z a"]
}

// What successive insertions add to a label.
table Insertion | endings: Str {
  letter        | "a"
  two_letters   | "a b"
  before_a      | "za"
  dashed        | "-1"
  pointed       | ".2"
  then_a_number | "b .1 .1"
  then_letters  | ".1 a b"
  both_twice    | "-10 b -5 a"
}

// Returns a label, and then those that are inserted after it.
fn with_insertions(label: Str, endings: Str) -> List<Text> {
  var labels: List<Text> = [label]
  for ending in endings.words() { labels.push(labels[labels.size - 1] + ending) }
  labels
}

test "each inserted label in a pair of brackets is found" {
  counter = each(Counter.all)
  endings = each(Insertion.all).endings
  for number in 1..40 {
    labels = with_insertions(nth_label(counter, number), endings)
    expect_list(labels.map(label => Form.pair.line(label)).join(""), "({counter.first})", labels)
  }
}

test "so is each inserted section" {
  (before, after) = each(("", "."), ("Section ", ""), ("§ ", "."))
  endings = each(Insertion.all).endings
  labels = with_insertions("4", if before.is_empty() { endings.upper_ascii() } else { "{endings}" })
  expect_list(labels.map(label => "{before}{label}{after} Pay.\n").join(""), "1.", labels)
}

test "so is one with a point in it, and no dot after it" {
  labels = with_insertions(each("4.1", "4A.1", "4.1.1"), each("A B", "ZA", "A .1"))
  expect_list(labels.map(label => "{label} Pay.\n").join(""), "1.", labels)
}

// Several labels on a line.

test "a line can open with several labels" {
  expect_labels("4.—(1) (a)(i) x (b) y", "4. (1) (a) (i)")
  expect_labels("(f)-(h) [Repealed]", "(f) (h)")
}

test "wording after a label isn't another" {
  for wording in [
    "A. Smith", "30.", "s. 4", "i.e. rent", "a.m. only", "any) of it", "b)pay", "Section 4. Rent",
    "4.1 Rent",
  ] {
    expect_labels("(a) {wording}", "(a)")
  }
}

test "a list can start on its section's line, without an opening bracket" {
  expect examined("4. a) Pay:\ni) rent").found.last()?.references
    == ["section four, paragraph a, item one"]
}

test "a list's first label means the same on its parent's line as on its own" {
  outer = each("4.", "4.1", "Section 4.", "§ 4", "(4)", "4)", "B.")
  (middle, inner) = (each(Form.all), each(Form.all))
  letter = "{middle.before}a{middle.after}"
  numeral = "{inner.before}i{inner.after}"
  declared = Scheme.parse("part A., section 1., rule (1), paragraph {letter}, item {numeral}")
  heard = ["\n", " "].map(gap => {
    source = "{outer}{gap}{letter}{gap}{numeral} Pay.\n{inner.line("ii")}{middle.line("b")}"
    examined(source, declared).found.map(it => it.references)
  })

  expect heard[0].size == 5 and heard[1] == heard[0]
}
