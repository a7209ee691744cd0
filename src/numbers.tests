expect ["i", "iv", "ix", "xiv", "xl", "xcix", "mcmxciv"].filter_map(text => from_roman(text))
  == [1, 4, 9, 14, 40, 99, 1994]

expect from_roman(each("", "h", "iiii", "ic", "vv", "ia", "ixi", "I")) is none

test "every numeral reads back" {
  for number in 1..4000 { expect from_roman(roman_numeral(number)) == number }
}

expect ["a", "i", "z", "aa", "ii", "aaa"].filter_map(text => from_letters(text))
  == [1, 9, 26, 27, 35, 53]

expect from_letters(each("", "ab", "A", "1", "é")) is none

expect from_digits("999999999") == 999_999_999
expect from_digits(each("", "-1", "4a", "1000000000", "99999999999999999999999")) is none

expect [0, 4, 19, 20, 42, 100, 1983].map(number => in_words(number)).join(", ")
  == "zero, four, nineteen, twenty, forty two, one hundred, one thousand nine hundred eighty three"

expect in_words(2_000_300_001) == "two billion three hundred thousand one"
