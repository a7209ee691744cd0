// The command's input, errors and exit codes. These tests run the real main on a simulated machine.
import server/scenarios { CommandResult, run_command, start_command }
import ./old_aid { Extraction, OldAid }

pub const lease = "4. Duties\n(h) Insure.\n(i) Pay rent.\n(j) Repair.\n"

const lease_report = "Checked 4 labeled paragraphs. 1 reference has changed. No reference is in "
  + "doubt.\nLine 3 is section four, paragraph i. The old aid said section four, paragraph h, item "
  + "one. It begins: Pay rent.\n"

pub fn with_tool(scene: fn()) {
  latin1: [u8] = [0xa7, '4']
  scenarios.run(main, autostart: false, files: [("lease", lease.bytes), ("latin1", latin1)], scene)
}

// Expects the command to succeed, and to print just this.
pub fn expect_report(arguments: Str, input: Str, expected: Str) {
  with_tool(() => {
    expect run_command(arguments, input: input) == CommandResult { stdout: expected }
  })
}

test "the document comes from a file or from standard input" with scenarios {
  with_tool(() => {
    expect run_command("lease") == CommandResult { stdout: lease_report }
    expect run_command("", input: lease) == CommandResult { stdout: lease_report }
    expect run_command("-", input: lease) == CommandResult { stdout: lease_report }
    expect run_command("", input: "") == CommandResult { stdout: "Found no labeled paragraphs.\n" }
  })
}

test "bad input is refused" with scenarios {
  with_tool(() => {
    expect run_command("x") == CommandResult {
      exit_code: 2,
      stderr: "The document can't be read. x: no such file or folder.\n",
    }

    expect run_command("latin1")
      == CommandResult { exit_code: 2, stderr: "The document isn't UTF-8 text.\n" }
    expect run_command("lease --scheme 'item (a), item (i)'")
      == CommandResult { exit_code: 2, stderr: "Two levels of the scheme are called item.\n" }
    expect run_command("lease --extra-deletions -1").exit_code == 2
  })
}

test "nothing is reported if the old aid loses a paragraph" with scenarios {
  OldAid.extract.answer_next(Extraction { preamble: "4. Duties\n", paragraphs: [] })
  with_tool(() => {
    expect run_command(each("lease", "lease --all")) == CommandResult {
      exit_code: 1,
      stderr: "The old aid altered the text, so nothing is reported.\n",
    }
  })
}

test "a reader that goes away ends the tool with 141" with scenarios {
  with_tool(() => {
    process = start_command("lease")
    process.close_output()
    expect process.wait_for_exit(1m) == 141
  })
}
