// Declaring the scheme and the headings.
import server/scenarios { CommandResult, run_command }
import ./main { with_tool }

fn said(declaration: Str, label: Str, is_bracketed: Bool) -> Text {
  scheme = Scheme.parse(declaration)
  scheme.say(scheme.places(label, is_bracketed))
}

expect Scheme.parse(default_declaration).styles() == ["1.", "(a)", "(i)"]
expect Scheme.parse(" part I ,sub clause A) ").styles() == ["I.", "(A)"]

expect Scheme.parse(
  each("", "(a)", "item", "item (b)", "item (i", "item (i),", "a 1. b (a) c")
) fails BadScheme { .. }

expect Scheme.parse("item (a), Item (i)") fails BadScheme {
  message: "Two levels of the scheme are called item.",
}

test "a label has a place at each level that could have written it" {
  expect said(default_declaration, "i", true) == "paragraph i, item one"
  expect said(default_declaration, "h", true) == "paragraph h"
  expect said(default_declaration, "4", false) == "section four"
  expect said(default_declaration, "4", true) == ""
  expect said("rule 1., sub rule (1), item (1)", "2", true) == "sub rule two, item two"
}

test "a meaning is rare whether or not the label has a commoner one" {
  expect Scheme.parse("item (i)").places("c", true).map(it => it.meaning.is_rare) == [true]
  expect Scheme.parse(default_declaration).places("c", true).map(it => it.meaning.is_rare)
    == [false, true]
}

test "a heading is declared by one word of letters, and 1, A or I" {
  declared = Scheme.parse(default_declaration, divisions: " PART  1,Règle\tA , article I")
  expect declared.heading_words() == ["part", "règle", "article"]
  expect declared.styles() == ["1.", "(a)", "(i)"]

  for entries in [
    "", "part", "1", "part 1,", "part a", "part i", "part 2", "part 1.", "part (1)", "part A)",
    "sub part 1", "sub-part 1", "part2 1", "§ 1", "part 1 article I",
  ] {
    expect Scheme.parse(default_declaration, divisions: entries) fails BadScheme { .. }
  }
}

test "its word can't be section, a level's name or another heading's, in any case" {
  entries = each("SECTION 1", "Rule A", "MASS 1", "part 1, Part A")
  expect Scheme.parse("rule 1., maß (a)", divisions: entries) fails BadScheme { .. }
  expect Scheme.parse("rule 1., maß (a)", attachments: entries) fails BadScheme { .. }
  expect Scheme.parse("rule 1.", attachments: "Part A", divisions: "part 1") fails BadScheme { .. }
}

test "a heading's level takes no other label" {
  expect Scheme.parse(default_declaration, divisions: "part A").places("A", false).is_empty()
}

test "the declared scheme names the levels" with scenarios {
  with_tool(() => {
    expect run_command("lease --scheme 'rule 1., clause (a), point (i)'").stdout
      .contains("Line 3 is rule four, clause i. The old aid said rule four, clause h, point one.")
  })
}

test "a heading can't have a level's name" with scenarios {
  with_tool(() => {
    expect run_command("--divisions 'part 1, Item A'", input: "1. Rent\n") == CommandResult {
      exit_code: 2,
      stderr: "The word item is already in use, so it can't be declared as a heading.\n",
    }

    expect run_command("lease --divisions ''") == CommandResult {
      exit_code: 2,
      stderr: "Each division needs one word of letters and then its first label, which is 1, A or I.\n",
    }
  })
}
