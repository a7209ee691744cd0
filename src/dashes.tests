test "every hyphen is a dash, but only three join words" {
  all = "-\u{2010}\u{2011}\u{2012}\u{2013}\u{2014}\u{2015}".char_list()
  expect all.all(is_dash) and all.filter(joins_words) == all[..3]
  expect not "\u{200f}\u{2016}\u{2212}\u{ad}_".chars.any(is_dash)
}
