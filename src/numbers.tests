expect ["i", "iv", "ix", "xiv", "xl", "xcix", "mcmxciv"].filter_map(text => from_roman(text))
  == [1, 4, 9, 14, 40, 99, 1994]

expect from_roman(each("", "h", "iiii", "ic", "vv", "ia", "ixi", "I")) is none

test "every numeral reads back" {
  for number in 1..4000 { expect from_roman(roman_numeral(number)) == number }
}

// That would pass with a wrong symbol, since both ways use one table. This spells each digit.
test "every numeral has its usual value" {
  ones = ",i,ii,iii,iv,v,vi,vii,viii,ix".split(',').list()
  ten = ",x,xx,xxx,xl,l,lx,lxx,lxxx,xc".split(',').list()
  hundred = ",c,cc,ccc,cd,d,dc,dcc,dccc,cm".split(',').list()
  for n in 1..4000 {
    numeral = "{"m".repeat(n / 1000)}{hundred[n / 100 % 10]}{ten[n / 10 % 10]}{ones[n % 10]}"
    expect from_roman(numeral) == n
  }
}

expect ["a", "i", "z", "aa", "ii", "aaa"].filter_map(text => from_letters(text))
  == [1, 9, 26, 27, 35, 53]

expect from_letters(each("", "ab", "A", "1", "é")) is none

expect from_digits("999999999") == 999_999_999
expect from_digits(each("", "-1", "4a", "1000000000", "99999999999999999999999")) is none

expect [0, 4, 19, 20, 42, 100, 1983].map(number => in_words(number)).join(", ")
  == "zero, four, nineteen, twenty, forty two, one hundred, one thousand nine hundred eighty three"

expect in_words(2_000_300_001) == "two billion three hundred thousand one"

test "each number with a word of its own gets that word" {
  expect List.filled_by(20, number => in_words(number)).join(" ")
    == "zero one two three four five six seven eight nine ten eleven twelve thirteen fourteen "
      + "fifteen sixteen seventeen eighteen nineteen"
  expect List.filled_by(8, at => in_words(20 + 10 * at)).join(" ")
    == "twenty thirty forty fifty sixty seventy eighty ninety"
  expect in_words(1_000_000) == "one million"
}

// Otherwise a changed reference could pass for the old one, or two choices for one.
test "no two numbers sound the same" {
  expect Set.of(List.filled_by(20_000, number => in_words(number))).size == 20_000
}
