// A list that goes back to its first label is out of order, but weighs just one missing paragraph.
import server/scenarios
import ./findings { Order }
import ./helpers { examined }
import ./labels { Counter }
import ./main { expect_report }
import ./readings { levels }
import ./samples { Form, nth_label }
import ./scheme { Scheme }

test "a list that starts again stays in its paragraph, and is out of order" with scenarios {
  input = """
    1. Definitions
    (a) In this lease:
    "Rent" means:
    (i) the base rent; and
    (ii) the service charge.
    "Term" means:
    (i) five years; or
    (ii) any extension.
    2. Rent

    """
  expected = """
    Checked 7 labeled paragraphs. No reference has changed. No reference is in doubt. 1 label may be out of order, so the references nearby may be wrong.
    Line 7 is section one, paragraph a, item one. Its label is out of order. It begins: five years; or.

    """
  expect_report("", input, expected)
}

test "starting again is weighed against a gap, and can tie with one" with scenarios {
  input = """
    1. Duties
    (a) Pay:
    (i) rent;
    (ii) rates.
    (i) Insure.
    (j) Repair.
    2. Rights
    (g) Enter:
    (i) by day;
    (ii) on notice.
    (i) Inspect.

    """
  expected = """
    Checked 11 labeled paragraphs. 1 reference has changed. 1 reference is in doubt. 1 label may be out of order, so the references nearby may be wrong.
    Line 5 is section one, paragraph i. The old aid said section one, paragraph a, item one. This assumes that 7 paragraphs are missing before it. It begins: Insure.
    Line 11 is in doubt. It could be section two, paragraph i. Or it could be section two, paragraph g, item one. The old aid said section two, paragraph g, item one. Its label may be out of order. It begins: Inspect.

    """
  expect_report("", input, expected)
}

test "only a return to a list's first label weighs as little as one gap" {
  expect levels("a i ii i") == "P I I I"
  expect levels("a i ia i") == "P I I I"
  expect levels("g i ii i") == "P I I I|P"
  expect levels("f i ii i") == "P I I I"
  expect levels("f i ii i", 1) == "P I I I|P"
  expect levels("a i i") == "P I|P I|P"
  expect levels("a iv v v") == "P I I P"
  expect levels("a v vi v") == "P I I P"
}

type Length = Int where 2 <= it <= 12
type Lengths = List<Length> where it.size <= 5

// The old aid is right about these documents.
test "lists that start again stay where they are, and each start is heard" (lengths: Lengths) {
  counter = each(Counter.digits, Counter.roman, Counter.capital_roman)
  paragraphs = each(1..8)  // Under (h), an (i) could just as well be a paragraph.
  var labels = List.filled_by(paragraphs, at => nth_label(:letters, at + 1))
  var orders = List.filled(paragraphs, Order.in_order)
  for at, length in lengths {
    for item in 1..=length {
      labels.push(nth_label(counter, item))
      orders.push(if at > 0 and item == 1 { :out_of_order } else { :in_order })
    }
  }

  declared = Scheme.parse("paragraph (a), item ({counter.first})")
  source = labels.map(label => Form.pair.line(label)).join("")
  found = examined(source, declared).found
  expect found.map(it => it.order) == orders
  expect found.all(it => it.references == [it.old_reference else ""] and it.missing_before == 0)
}
