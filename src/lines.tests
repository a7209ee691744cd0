table Break | text: Str {
  unix      | "\n"
  windows   | "\r\n"
  old_mac   | "\r"
  parted    | "\r\u{200b}\u{ad}\n"
}

test "each kind of break ends one line" {
  (first, second) = (each(Break.all).text, each(Break.all).text)
  text = "£{first} b{second}"
  expect count_breaks(text) == 2
  expect [1, 2, 3, 4].map(line => start_of(text, line)) == [0, 2 + first.size, text.size, text.size]
  expect just_ended(text) == " b"
  expect just_ended("{text}c") is none
}

test "an invisible character after a lone CR starts the next line" {
  expect start_of("a\r\u{200b}b", 2) == 2
}

expect count_breaks(each("\n\r", "\r\r\n", "\r \n", "\n\u{200b}\n")) == 2
expect count_breaks("a\u{c}b\u{85}c\u{2028}d") == 0
expect just_ended(each("", "a\n\n", "a\n\r")) == ""
