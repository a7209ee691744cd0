fn said(declaration: Str, label: Str, is_bracketed: Bool) -> Text {
  scheme = Scheme.parse(declaration)
  scheme.say(scheme.places(label, is_bracketed))
}

expect Scheme.parse(default_declaration).styles() == ["1.", "(a)", "(i)"]
expect Scheme.parse(" part I ,sub clause A) ").styles() == ["I.", "(A)"]

expect Scheme.parse(
  each("", "(a)", "item", "item (b)", "item (i", "item (i),", "a 1. b (a) c")
) fails BadScheme { .. }

expect Scheme.parse("item (a), Item (i)") fails BadScheme {
  message: "Two levels of the scheme are called item.",
}

test "a label has a place at each level that could have written it" {
  expect said(default_declaration, "i", true) == "paragraph i, item one"
  expect said(default_declaration, "h", true) == "paragraph h"
  expect said(default_declaration, "4", false) == "section four"
  expect said(default_declaration, "4", true) == ""
  expect said("rule 1., sub rule (1), item (1)", "2", true) == "sub rule two, item two"
}

test "a meaning is rare whether or not the label has a commoner one" {
  expect Scheme.parse("item (i)").places("c", true).map(it => it.meaning.is_rare) == [true]
  expect Scheme.parse(default_declaration).places("c", true).map(it => it.meaning.is_rare)
    == [false, true]
}
