// A plus sign marks an added letter.
fn ranks(position: [Rank]) -> Text {
  position.map(rank => "{if rank.is_added_letter { "+" } else { "" }}{rank.number}").join(", ")
}

fn described(label: Str, counter: Counter) -> Text {
  meanings(label, counter)
    .map(it => "[{ranks(it.position)}] {it.spoken}{if it.is_rare { ", rare" } else { "" }}")
    .join("; ")
}

test "i is a letter or a numeral, in its own case" {
  expect described("i", :letters) == "[9] i"
  expect described("i", :roman) == "[1] one"
  expect described("I", :capital_letters) == "[9] I"
  expect described("I", :capital_roman) == "[1] one"
  expect described("i", each(:digits, :capital_letters, :capital_roman)) == ""
  expect described("I", each(:digits, :letters, :roman)) == ""
}

test "an inserted label comes after the one that it's named for" {
  expect described("ha", :letters) == "[8, +1] h a"
  expect described("hA", :letters) == "[8, +1] h A"
  expect described("h1", :letters) == "[8, 1] h one"
  expect described("h-2", :letters) == "[8, 2] h dash two"
  expect described("iia", :roman) == "[2, +1] two a; [1, +9, +1] one i a, rare"
  expect described("4AB", :digits) == "[4, +1, +2] four A B"
  expect described("4.01", :digits) == "[4, 1] four point zero one"
  expect described("4.10.2", :digits) == "[4, 10, 2] four point ten point two"
  expect described("4.1A", :digits) == "[4, 1, +1] four point one A"
  expect described("4.10b5-1", :digits) == "[4, 10, +2, 5, 1] four point ten b five dash one"
}

test "z marks an insertion before the first" {
  expect described("za", :letters) == "[26, +1] z a; [0, +1] z a"
  expect described("ZA", :capital_letters) == "[26, +1] Z A; [0, +1] Z A"
  expect described("4ZA", :digits) == "[4, +0, +1] four Z A"
  expect described("hza", :letters) == "[8, +0, +1] h z a"
  expect described("4Z", :digits) == "[4, +26] four Z, rare"
}

test "meanings that few lists reach are rare" {
  expect described("c", :roman) == "[100] one hundred, rare"
  expect described("aa", :letters) == "[27] a a, rare; [1, +1] a a"
  expect described("ii", :letters) == "[35] i i, rare; [9, +9] i i, rare"
}

test "they start at numeral fifty, and at the inserted letter i" {
  expect described("xlix", :roman).starts_with("[49] forty nine;")
  expect described("l", :roman) == "[50] fifty, rare"
  expect described("gh", :letters) == "[7, +8] g h"
  expect described("gi", :letters) == "[7, +9] g i, rare"
}

expect described(each("", "-1", "4-", "4 a", "4a4abc", "é", "1000000000"), each(Counter.all)) == ""

expect spelled_out("xlii-1.20").spoken == "x l i i dash one point two zero"

test "whatever a label means can be said in letters and spaces" (label: Text, counter: Counter) {
  for meaning in meanings(label, counter) {
    expect not meaning.spoken.is_blank()
    expect meaning.spoken.bytes.all(byte => byte.is_letter() or byte == ' ')
  }
}

test "a heading's label has one meaning at most, of its word's kind" {
  kinds = [Counter.digits, Counter.capital_letters, Counter.capital_roman]
  for (label, expected) in [
    ("1A", "1, +1||"),
    ("2.1", "2, 1||"),
    ("A-1B", "|1, 1, +2|"),
    ("Z", "|26|"),
    ("I", "|9|1"),
    ("C", "|3|100"),
    ("II", "||2"),
    ("IV-1", "||4, 1"),
    ("XX", "||20"),
    ("1000000000", "||"),
  ] {
    found = kinds.map(kind => if heading_meaning(label, kind) is some(it) {
      ranks(it.position)
    } else {
      ""
    })

    expect found.join("|") == expected
  }
}
