// The command's input, errors and exit codes. These tests run the real main on a simulated machine.
import server/scenarios { CommandResult, run_command, start_command }
import ./old_aid { Extraction, OldAid }

pub const lease = "4. Duties\n(h) Insure.\n(i) Pay rent.\n(j) Repair.\n"

const lease_report = "Checked 4 labeled paragraphs. 1 reference has changed. No reference is in "
  + "doubt.\nLine 3 is section four, paragraph i. The old aid said section four, paragraph h, item "
  + "one. It begins: Pay rent.\n"

pub fn with_tool(scene: fn()) {
  latin1: [u8] = [0xa7, '4']
  scenarios.run(main, autostart: false, files: [("lease", lease.bytes), ("latin1", latin1)], scene)
}

test "the document comes from a file or from standard input" with scenarios {
  with_tool(() => {
    expect run_command("lease") == CommandResult { stdout: lease_report }
    expect run_command("", input: lease) == CommandResult { stdout: lease_report }
    expect run_command("-", input: lease) == CommandResult { stdout: lease_report }
    expect run_command("", input: "") == CommandResult { stdout: "Found no labeled paragraphs.\n" }
  })
}

test "extra deletions widen the doubt" with scenarios {
  with_tool(() => {
    expect run_command("lease --extra-deletions 1").stdout.contains("Line 3 is in doubt.")
  })
}

test "--all reads out every paragraph, after its reference" with scenarios {
  expected = """
    Checked 3 labeled paragraphs. No reference has changed. 1 reference is in doubt.
    Lease
    Line 2 is section four. This assumes that 3 paragraphs are missing before it.
    4.\u{20}
    Line 2 is section four, paragraph h. This assumes that 7 paragraphs are missing before it.
    (h) Insure
      the house.
    Line 4 is in doubt. It could be section four, paragraph i. Or it could be section four, paragraph h, item one. The old aid said section four, paragraph h, item one.
    (i) Pay.
    """
  with_tool(() => {
    expect run_command("--all", input: "Lease\n4. (h) Insure\n  the house.\n(i) Pay.")
      == CommandResult { stdout: expected }
  })
}

test "bad input is refused" with scenarios {
  with_tool(() => {
    expect run_command("x") == CommandResult {
      exit_code: 2,
      stderr: "The document can't be read. x: no such file or folder.\n",
    }

    expect run_command("latin1")
      == CommandResult { exit_code: 2, stderr: "The document isn't UTF-8 text.\n" }
    expect run_command("lease --scheme 'item (a), item (i)'")
      == CommandResult { exit_code: 2, stderr: "Two levels of the scheme are called item.\n" }
    expect run_command("lease --extra-deletions -1").exit_code == 2
  })
}

test "nothing is reported if the old aid loses a paragraph" with scenarios {
  OldAid.extract.answer_next(Extraction { preamble: "4. Duties\n", paragraphs: [] })
  with_tool(() => {
    expect run_command(each("lease", "lease --all")) == CommandResult {
      exit_code: 1,
      stderr: "The old aid altered the text, so nothing is reported.\n",
    }
  })
}

test "a reader that goes away ends the tool with 141" with scenarios {
  with_tool(() => {
    process = start_command("lease")
    process.close_output()
    expect process.wait_for_exit(1m) == 141
  })
}

// Expects the command to succeed, and to print just this.
pub fn expect_report(arguments: Str, input: Str, expected: Str) {
  with_tool(() => {
    expect run_command(arguments, input: input) == CommandResult { stdout: expected }
  })
}

test "a list that starts again stays in its paragraph, and is out of order" with scenarios {
  input = """
    1. Definitions
    (a) In this lease:
    "Rent" means:
    (i) the base rent; and
    (ii) the service charge.
    "Term" means:
    (i) five years; or
    (ii) any extension.
    2. Rent

    """
  expected = """
    Checked 7 labeled paragraphs. No reference has changed. No reference is in doubt. 1 label may be out of order, so the references nearby may be wrong.
    Line 7 is section one, paragraph a, item one. Its label is out of order. It begins: five years; or.

    """
  expect_report("", input, expected)
}

test "starting again is weighed against a gap, and can tie with one" with scenarios {
  input = """
    1. Duties
    (a) Pay:
    (i) rent;
    (ii) rates.
    (i) Insure.
    (j) Repair.
    2. Rights
    (g) Enter:
    (i) by day;
    (ii) on notice.
    (i) Inspect.

    """
  expected = """
    Checked 11 labeled paragraphs. 1 reference has changed. 1 reference is in doubt. 1 label may be out of order, so the references nearby may be wrong.
    Line 5 is section one, paragraph i. The old aid said section one, paragraph a, item one. This assumes that 7 paragraphs are missing before it. It begins: Insure.
    Line 11 is in doubt. It could be section two, paragraph i. Or it could be section two, paragraph g, item one. The old aid said section two, paragraph g, item one. Its label may be out of order. It begins: Inspect.

    """
  expect_report("", input, expected)
}

test "a list may start at 0, and added numbers come before added letters" with scenarios {
  input = """
    0. Definitions
    1. Rent
    1.0 General
    1.1 Amount
    1.2 Dates
    1A. Deposit
    (S)he must pay it.
    (Re)insurance is extra.
    1B. Interest
    1.3 Late payment

    """
  expected = """
    Checked 8 labeled paragraphs. No reference has changed. No reference is in doubt. 1 label may be out of order, so the references nearby may be wrong.
    Line 10 is section one point three. Its label is out of order. It begins: Late payment.

    """
  expect_report("", input, expected)
}

test "one extra deletion puts an i after g in doubt" with scenarios {
  input = "1. Duties\n(g) Pay.\n(i) Insure.\n2. Term\n"
  expected = """
    Checked 4 labeled paragraphs. No reference has changed. 1 reference is in doubt.
    Line 3 is in doubt. It could be section one, paragraph i. Or it could be section one, paragraph g, item one. The old aid said section one, paragraph g, item one. It begins: Insure.

    """
  with_tool(() => {
    scenarios.write_file("lease.txt", input)
    expect run_command("--extra-deletions 1 lease.txt") == CommandResult { stdout: expected }
  })
}

test "--all reads out a document that has no labels" with scenarios {
  input = "Dear Ann,\nSee (a) above.\n"
  expect_report("--all", input, "Found no labeled paragraphs.\n{input}")
}

test "labels outside the scheme are counted, described and quoted" with scenarios {
  input = """
    1. Rent
    (a) Pay.
    (A) — .5% of the rent is due on each quarter day.
    b. Repair;
    (b) Insure.

    """
  expected = """
    Checked 5 labeled paragraphs. No reference has changed. No reference is in doubt. 2 labels are not in the numbering scheme.
    Line 3 has the label A in brackets, which is not in the numbering scheme. It has no reference of its own. It begins: .5% of the rent is due on each.
    Line 4 has the label b without brackets, which is not in the numbering scheme. It has no reference of its own. It begins: Repair.

    """
  expect_report("", input, expected)
}

test "aa follows z, za comes before a, and a repeated c is out of order" with scenarios {
  input = """
    1. Terms
    (y) Pay.
    (z) Keep.
    (aa) Mend.
    (bb) Paint.
    2. Duties
    (za) Ask.
    (a) Pay.
    (c) Mend.
    (c) Paint.

    """
  expected = """
    Checked 10 labeled paragraphs. No reference has changed. No reference is in doubt. 1 label may be out of order, so the references nearby may be wrong.
    Line 2 is section one, paragraph y. This assumes that 24 paragraphs are missing before it. It begins: Pay.
    Line 10 is section two, paragraph c. Its label is out of order. It begins: Paint.

    """
  expect_report("", input, expected)
}
