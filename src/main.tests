// These tests run the real main on a simulated machine.
import server/scenarios { CommandResult, run_command, start_command }

const lease = "4. Duties\n(h) Insure.\n(i) Pay rent.\n(j) Repair.\n"

const lease_report = "Checked 4 labeled paragraphs. 1 reference has changed. No reference is in "
  + "doubt.\nLine 3 is section four, paragraph i. The old aid said section four, paragraph h, item "
  + "one. It begins: Pay rent.\n"

fn with_tool(scene: fn()) {
  latin1: [u8] = [0xa7, '4']
  scenarios.run(main, autostart: false, files: [("lease", lease.bytes), ("latin1", latin1)], scene)
}

test "the document comes from a file or from standard input" with scenarios {
  with_tool(() => {
    expect run_command("lease") == CommandResult { stdout: lease_report }
    expect run_command("", input: lease) == CommandResult { stdout: lease_report }
    expect run_command("-", input: lease) == CommandResult { stdout: lease_report }
    expect run_command("", input: "") == CommandResult { stdout: "Found no labeled paragraphs.\n" }
  })
}

test "the declared scheme names the levels" with scenarios {
  with_tool(() => {
    expect run_command("lease --scheme 'rule 1., clause (a), point (i)'").stdout
      .contains("Line 3 is rule four, clause i. The old aid said rule four, clause h, point one.")
  })
}

test "extra deletions widen the doubt" with scenarios {
  with_tool(() => {
    expect run_command("lease --extra-deletions 1").stdout.contains("Line 3 is in doubt.")
  })
}

test "--all reads out every paragraph, after its reference" with scenarios {
  expected = """
    Checked 3 labeled paragraphs. No reference has changed. 1 reference is in doubt.
    Lease
    Line 2 is section four. This assumes that 3 paragraphs are missing before it.
    4.\u{20}
    Line 2 is section four, paragraph h. This assumes that 7 paragraphs are missing before it.
    (h) Insure
      the house.
    Line 4 is in doubt. It could be section four, paragraph i. Or it could be section four, paragraph h, item one. The old aid said section four, paragraph h, item one.
    (i) Pay.
    """
  with_tool(() => {
    expect run_command("--all", input: "Lease\n4. (h) Insure\n  the house.\n(i) Pay.")
      == CommandResult { stdout: expected }
  })
}

test "bad input is refused" with scenarios {
  with_tool(() => {
    expect run_command("x") == CommandResult {
      exit_code: 2,
      stderr: "The document can't be read. x: no such file or folder.\n",
    }

    expect run_command("latin1")
      == CommandResult { exit_code: 2, stderr: "The document isn't UTF-8 text.\n" }
    expect run_command("lease --scheme 'item (a), item (i)'")
      == CommandResult { exit_code: 2, stderr: "Two levels of the scheme are called item.\n" }
    expect run_command("lease --extra-deletions -1").exit_code == 2
  })
}

test "a reader that goes away ends the tool with 141" with scenarios {
  with_tool(() => {
    process = start_command("lease")
    process.close_output()
    expect process.wait_for_exit(1m) == 141
  })
}
