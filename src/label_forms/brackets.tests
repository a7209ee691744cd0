// What may come straight after a label's closing bracket.
import server/scenarios
import ../helpers { examined, expect_labels, labels_found }
import ../main { expect_report }
import ../samples { Opener, Wording }

test "a label needs no space after it" with scenarios {
  input = """
    4. Duties
    (g)keep order,
    (h)"Insure" the house,
    (i)pay rent, and
    (j)£5 a week for water.

    """
  expected = """
    Checked 5 labeled paragraphs. 1 reference has changed. No reference is in doubt.
    Line 4 is section four, paragraph i. The old aid said section four, paragraph h, item one. It begins: pay rent, and.

    """
  expect_report("", input, expected)
}

test "a pair of brackets needs no space after it" {
  for line in [
    "(s)hedge", "(s)her", "(s)He", "(t)he", "(re)5", "(in)É", "(co)£5", "(dis)honest", "(RE)insure",
    "(rE)insure", "(S)HE",
  ] {
    expect_labels(line, "{line.cut(')').0})")
  }

  expect_labels("4.(a)(i)pay (b)x", "4. (a) (i)")
}

test "nothing else may follow without a space" {
  for line in ["b)pay", "4)5", "b)£5", "(a)’s", "(a)”", "(a).", "(a)_", "(a)²", "(a)¥5", "4.pay"] {
    expect_labels(line, "")
  }
}

type FewOpenings = List<(Opener, Wording)> where it.size <= 12

test "the space after a label makes no difference to what I hear" (lines: FewOpenings) {
  spaced = lines.map(((opener, wording)) => "{opener.text} {wording.text}\n").join("")
  tight = lines.map(((opener, wording)) => "{opener.text}{wording.text}\n").join("")
  expect examined(tight).report() == examined(spaced).report()

  // With --all, the announcements are the same, and the text between them is as written.
  expect examined(tight).announcements() == examined(spaced).announcements()
}

// Words that start with brackets.

test "a word that starts with brackets stays text" with scenarios {
  input = """
    1. Rent
    (a)pay each
    (sub)contractor that
    (s)he hires,
    (aa)keep receipts.

    """
  expected = """
    Checked 3 labeled paragraphs. No reference has changed. No reference is in doubt.
    Line 1 is section one.
    1. Rent
    Line 2 is section one, paragraph a.
    (a)pay each
    (sub)contractor that
    (s)he hires,
    Line 5 is section one, paragraph a a.
    (aa)keep receipts.

    """
  expect_report("--all", input, expected)
}

test "each such word is text, even after a label" {
  for word in [
    "(s)he", "(s)he pays", "(s)he's", "(s)he,", "(re)pay", "(re)élu", "(un)paid", "(in)direct",
    "(de)merge", "(co)owner", "(non)payment", "(pre)pay", "(sub)let",
  ] {
    expect_labels(word, "")
    expect_labels("(a){word}", "(a)")
  }
}

test "a word that starts with brackets is text at the start of a sentence too" {
  expect examined("1. Rent\n(a) x\n(S)he pays.\n(Re)insurance is extra.").found.size == 2
}

test "a capital first letter never decides whether brackets are a label" {
  set_time_limit(120s)
  before = each("", "(a)", "4. Rent. (a) ")
  letters: List<Text> = "abcdefghijklmnopqrstuvwxyz".char_list().map(letter => "{letter}")
  pairs = letters.flat_map(first => letters.map(second => first + second))
  for small in letters + pairs + ["non", "pre", "sub", "dis"] {
    capital = small[..1].upper_ascii() + small[1..]
    for rest in ["he", "he's", "hedge", "He", "pay", "élu", "Pay", "5", " pay", ". pay"] {
      expect_labels(
        "{before}({small}){rest}",
        labels_found("{before}({capital}){rest}").lower_ascii(),
      )
    }
  }
}

// A full stop after the brackets.

test "a stray full stop or invisible character doesn't hide a label" with scenarios {
  input = """
    1. Duties
    (a). Pay as in (c) and
    (d).
    \u{200b}(b) Repair:
    (i) the roof.

    """
  expected = """
    Checked 4 labeled paragraphs. No reference has changed. No reference is in doubt.
    Line 1 is section one.
    1. Duties
    Line 2 is section one, paragraph a.
    (a). Pay as in (c) and
    (d).
    Line 4 is section one, paragraph b.
    \u{200b}(b) Repair:
    Line 5 is section one, paragraph b, item one.
    (i) the roof.

    """
  expect_report("--all", input, expected)
}

test "a full stop needs a pair of brackets, and more text on its line" {
  expect_labels("(b).\t(i). 5", "(b) (i)")
  for line in [
    "(b). ",
    "(b). \r\nPay",
    "(b).\nPay",
    "(b). \u{200b}",
    "(b).Pay",
    "(b).(i) Pay",
    "(b).. Pay",
    "b). Pay",
  ] {
    expect_labels(line, "")
  }
}
