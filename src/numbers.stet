// Reads the numbers in labels, and says numbers in words.

// The largest number in a label. It keeps the counts of missing paragraphs far from overflowing.
pub type Number = Int where 0 <= it <= 999_999_999

const roman_symbols: List<(Text, Int)> = [
  ("m", 1000),
  ("cm", 900),
  ("d", 500),
  ("cd", 400),
  ("c", 100),
  ("xc", 90),
  ("l", 50),
  ("xl", 40),
  ("x", 10),
  ("ix", 9),
  ("v", 5),
  ("iv", 4),
  ("i", 1),
]

fn roman_numeral(number: Int) -> Text {
  var numeral = "", left = number
  for (symbol, value) in roman_symbols {
    numeral.add(symbol.repeat(left / value))
    left %= value
  }

  numeral
}

// Reads a lower-case numeral in its standard spelling, so not "iiii" or "ic".
pub fn from_roman(numeral: Str) -> Number? {
  var rest = numeral, total = 0
  for (symbol, value) in roman_symbols {
    while rest.strip_prefix(symbol) is some(after) {
      rest = after
      total += value
    }
  }

  if total > 0 and roman_numeral(total) == numeral { Number.of(total) } else { none }
}

// Reads lower-case letters as a list counts them: a to z, then aa, bb and so on.
pub fn from_letters(letters: Str) -> Number? {
  first = try letters.get(0)
  if first is not 'a'..='z' or letters.bytes.any(letter => letter != first) { return none }
  Number.of(26 * (letters.size - 1) + Int(first - 'a') + 1)
}

pub fn from_digits(digits: Str) -> Number? { Number.of(try digits.parse_digits(10)) }

const below_twenty: List<Text> = [
  "zero", "one", "two", "three", "four", "five", "six", "seven", "eight", "nine", "ten", "eleven",
  "twelve", "thirteen", "fourteen", "fifteen", "sixteen", "seventeen", "eighteen", "nineteen",
]

const tens: List<Text> = [
  "twenty", "thirty", "forty", "fifty", "sixty", "seventy", "eighty", "ninety",
]

const scales: List<(Text, Int)> = [
  ("billion", 1_000_000_000),
  ("million", 1_000_000),
  ("thousand", 1000),
  ("hundred", 100),
]

// There are no hyphens, since some screen readers say them.
pub fn in_words(number: Int) -> Text {
  require number >= 0

  if number < 20 { return below_twenty[number] }
  (words, rest) = if scales.first_where(scale => number >= scale.1) is some((name, size)) {
    ("{in_words(number / size)} {name}", number % size)
  } else {
    (tens[number / 10 - 2], number % 10)
  }

  if rest == 0 { words } else { "{words} {in_words(rest)}" }
}
