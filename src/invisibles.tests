// Invisible characters change nothing that's heard, and the text keeps them.
import server/scenarios
import ./helpers { examined, expect_labels, split, with_headings }
import ./main { expect_report }
import ./samples { Opener, Wording }

test "an invisible character after a label, or at a line's end, changes no reference"
    with scenarios {
  input = """
    1. Rent
    (a) Pay.
    (b)\u{200b} Insure:
    (i) the roof, as in section\u{200e}
    7. Then stop.
    2.\u{200e} \u{200b}(h) Enter.
    (i)\u{200b} Inspect.
    (j) Leave.

    SCHEDULE 1\u{200b}
    1. Yard

    """
  expected = """
    Checked 11 labeled paragraphs. 4 references have changed. No reference is in doubt.
    Line 5 is part of the sentence before it. The old aid said section seven. It begins: Then stop.
    Line 7 is section two, paragraph i. The old aid said section two, paragraph h, item one. It begins: Inspect.
    Line 10 is schedule one.
    Line 11 is schedule one, section one. The old aid said section one. It begins: Yard.

    """
  expect_report("--attachments 'schedule 1, exhibit A'", input, expected)
}

fn every_invisible() -> List<Char> {
  var all = List<Char>()
  for range in (unicode.category_ranges("Cf") else panic("it's a category")).chunks(2) {
    for code in range[0]..=range[1] { all.push(Char.of(u32(code)) else panic("it's a character")) }
  }

  all
}

test "any of them before a line's first label is in its paragraph" {
  for c in every_invisible() {
    for label in ["(b)", "b)", "b.", "4.", "4.1", "Section 4", "§ 4"] {
      lines: List<Text> = ["{c}{label} Rent\r", " {c}\t{c}{label} Rent\n", "{c} {label} Rent"]
      document = split(lines.join(""))
      expect document.preamble == "" and document.paragraphs.map(it => it.text) == lines
    }

    expect_labels("x{c}(a) Pay\n4. {c}(a) Pay", "4. (a)")
  }
}

test "one between two labels stays with the first" {
  texts: List<Text> = [
    "4\u{200b}. \u{200b}",
    "(\u{200b}a)\u{200b}",
    "(i)\r\u{200b}\n",
    "\u{200b}(b)\u{200b}",
  ]
  expect split(texts.join("")).paragraphs.map(it => it.text) == texts
}

table Invisible   | text: Str {
  zero_width      | "\u{200b}"
  soft_hyphen     | "\u{ad}"
  byte_order_mark | "\u{feff}"
  direction       | "\u{200e}"
  tag             | "\u{e0041}"
  among_spaces    | " \u{2060}\t"
}

type FewInvisibles = List<Invisible> where it.size <= 3
type StrayOpenings = List<(FewInvisibles, Opener, Bool, Wording)> where it.size <= 8

test "stray characters around a label make no difference to what I hear" (lines: StrayOpenings) {
  clean = lines.map(((_, opener, _, wording)) => "{opener.text} {wording.text}\n").join("")
  written = lines.map(((invisibles, opener, has_stop, wording)) => {
    before = invisibles.map(it => "{it.text}").join("")
    "{before}{opener.text}{if has_stop { "." } else { "" }} {wording.text}\n"
  })

  stray = written.join("")
  expect examined(stray).report() == examined(clean).report()

  // With --all, each of those characters is still there, in the paragraph whose line it's on.
  pieces = examined(stray).read_out()
  expect examined(stray).announcements() == examined(clean).announcements()
  expect pieces[1].is_empty()
  expect pieces[2..].chunks(2).all(pair => not pair[1].trim_suffix("\n").has('\n'))
}

// Each depends on some characters being next to each other, or last on a line.
table Passage  | text: Str {
  section      | "2. (h) Pay.\n"
  titled       | "Section 3. Rent. (a) Pay\r\n"
  decimal      | "3.1 to pay\r"
  dashed       | "§ 78j–1--Audits\n"
  item         | "(i)pay;\r\n"
  full_stop    | "(ii). .5% a b c d e f g h\n"
  repeal       | "[(b), (h) Repealed]\n"
  outside      | "(A) — é\n"
  heading      | "SCHEDULE 1-Rates\n"
  wrong_kind   | "Part B\n"
  cited        | "as in section \r\n7. Then\n"
  number_word  | "forty-five\n(45) days\n"
  mid_sentence | "set out in\nExhibit A.\n"
  blank_line   | "an item\n \n(c)\n"
  prose        | "(s)he and\n(re)pay and\n(b). \nSection 4 of it\npp. 4\n"
}

fn without_invisibles(text: Str) -> Text {
  text.char_list().filter(c => unicode.category(c) != :format).map(c => "{c}").join("")
}

// A quotation may keep invisible characters, and shows a direction mark as U+FFFD.
fn expect_heard_as_clean(source: Str) {
  heard = examined(source, with_headings()).all_heard()
  for words in heard {
    (announcement, quotation) = words.cut_text(" It begins: ")
    start = announcement + "{(quotation else ".").char_list()[0]}"
    expect start == without_invisibles(start) and not start.contains("\u{fffd}")
  }

  expect (source, heard.map(words => without_invisibles(words.replace("\u{fffd}", ""))))
    == (source, examined(without_invisibles(source), with_headings()).all_heard())
}

type Passages = List<Passage> where it.size <= 6

test "invisible characters change nothing that I hear, wherever they are" (
  passages: Passages,
  strays: List<(u8, Invisible)>,
) {
  var pieces: List<Text> = passages.flat_map(it => it.text.char_list()).map(c => "{c}")
  for (at, invisible) in strays { pieces.insert(Int(at) % (pieces.size + 1), invisible.text) }
  expect_heard_as_clean(pieces.join(""))
}

test "nor does any of them between every two characters" {
  clean = Passage.all.flat_map(it => it.text.char_list())
  for invisible in every_invisible() {
    expect_heard_as_clean(clean.map(c => "{invisible}{c}").join("") + "{invisible}")
  }
}

test "a quotation keeps the invisible characters in its words, and at their ends" {
  expect examined("(A)\u{200b} \u{200b}Re\u{ad}pair\u{200b} \u{200b} it\u{2060}.\u{200b}")
    .report()[1]
    .ends_with(" It begins: Re\u{ad}pair\u{200b} it\u{2060}.")
}
