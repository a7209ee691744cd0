// A decimal such as "3.1 to pay" is a label, whatever follows, if it belongs to the section.
import server/scenarios
import ../helpers { expect_labels, labels_found, split, with_headings }
import ../main { expect_report }

test "a decimal of the section that it's in is a clause, whatever follows" with scenarios {
  input = """
    1. The Tenant agrees:
    1.1 to pay:
    (a) interest at
    4.5 per cent;
    1.2 £50 for each key:
    (a) on demand.
    2. Term

    """
  expected = """
    Checked 6 labeled paragraphs. No reference has changed. No reference is in doubt.
    Line 1 is section one.
    1. The Tenant agrees:
    Line 2 is section one point one.
    1.1 to pay:
    Line 3 is section one point one, paragraph a.
    (a) interest at
    4.5 per cent;
    Line 5 is section one point two.
    1.2 £50 for each key:
    Line 6 is section one point two, paragraph a.
    (a) on demand.
    Line 7 is section two.
    2. Term

    """
  expect_report("--all", input, expected)
}

test "such a decimal may still be running text" with scenarios {
  input = """
    1. The Tenant agrees:
    1.1 to pay:
    (a) the sums in clause
    1.4 of the old lease;
    (b) the rates;
    1.2 to repair.

    """
  expected = """
    Checked 6 labeled paragraphs. 2 references have changed. No reference is in doubt.
    Line 4 is part of the sentence before it. The old aid said section one point four. It begins: of the old lease.
    Line 5 is section one point one, paragraph b. The old aid said section one point four, paragraph b. It begins: the rates.

    """
  expect_report("", input, expected)
}

test "a decimal goes by the nearest number without brackets" {
  for before in [
    "3.",
    "3.4",
    "3.9.1 Rent",
    "Section 3",
    "3.\n(4) x\n4) x\nb. x",
    "3.\n4.5 per cent",
  ] {
    for line in ["3.5 to pay", "3.5\tto pay", " 3.5.1 £5", "3.5A 30 days"] {
      expect_labels("{before}\n{line}", "{labels_found(before)} {line.words().list()[0]}.")
    }

    for line in ["3.5% of it", "3.5, and", "3.5kg of it", "33.5 x", "03.5 x", "3A.5 x", "x 3.5 x"] {
      expect_labels("{before}\n{line}", labels_found(before))
    }
  }

  for before in ["", "(3)", "3)", "3A.", "33.", "4.3", "3.\n4."] {
    expect_labels("{before}\n3.5 to pay", labels_found(before))
  }

  expect_labels("3A. Rent\n3A.1 to pay", "3A. 3A.1.")
}

test "a heading is never a decimal's nearest number" {
  expect_labels("3. Rent\nPart 1\n1.5 per cent\n3.1 to pay", "3. Part 1 3.1.", with_headings())
}

test "a skipped line isn't a decimal's nearest number" {
  expect split("3. Rent\n3.1 to pay", start: 2).paragraphs.is_empty()
}

// Each clause is a step through a well-numbered document, and has any wording at all.
type Move = next_section | next_clause | subclause
type Clauses = List<(Move, Text)> where it.size <= 8

test "every decimal clause is found, however it's worded" (clauses: Clauses) {
  (before, after) = each(("", "."), ("Section ", ""), ("§ ", ":"))
  var source = "{before}9{after} Rent\n", numbers: List<Int> = [9], labels: List<Text> = ["9"]
  for (move, wording) in clauses {
    match move {
      :next_section => numbers = [numbers[0] + 1]
      :next_clause if numbers.size > 1 => numbers[numbers.size - 1] += 1
      :next_clause | :subclause => numbers.push(1)
    }

    label = numbers.map(number => "{number}").join(".")
    opening = if numbers.size == 1 { "{before}{label}{after} Rent" } else { label }
    source.add("{opening} {wording.replace("\n", " ").replace("\r", " ")}\n(7) at\n")
    source.add("{numbers[0] + 1}.5 per cent\n")
    labels.push(label)
  }

  // The wording may open with labels of its own, but none that's a number without brackets.
  found = split(source).paragraphs
  expect found.filter(it => not it.is_bracketed and it.label[0].is_digit()).map(it => it.label)
    == labels
}
