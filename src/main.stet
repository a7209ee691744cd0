// which-paragraph [--all] [--brief] [--scheme LEVELS] [--attachments HEADINGS]
//   [--divisions HEADINGS] [--start LINE] [--extra-deletions N] [FILE]
//
// Reads a legal document, and reports the references that the old reading aid got wrong, and those
// that are in doubt.
import cli
import io
import system
import ./document { Document, LineNumber }
import ./findings
import ./report
import ./scheme { Scheme }

// Works out each paragraph's full reference, and says which have changed or are in doubt.
data Options {
  file: cli.FileOrDash?,  // a document in UTF-8. Without one, standard input is read
  all: Bool,  // read out the whole document, with every paragraph's reference
  brief: Bool,  // just count the paragraphs that only add headings to what the old aid said
  scheme: Text = scheme.default_declaration,  // each level's name and first label, outermost first
  attachments: Text?,  // the headings that close everything, as in 'schedule 1, exhibit A'
  divisions: Text?,  // the headings that group sections, outermost first, as in 'part 1, article I'
  start: LineNumber = 1,  // find no labels before this line, as in a table of contents
  extra_deletions: u32 = 0,  // also count readings that need up to N more deleted paragraphs
}

Options is cli.Cli {
  file as "FILE",
  scheme as "--scheme LEVELS",
  attachments as "--attachments HEADINGS",
  divisions as "--divisions HEADINGS",
  start as "--start LINE",
  extra_deletions as "--extra-deletions N"
}

data Failure { exit_code: u8, message: Text }

fn read_source(file: cli.FileOrDash?) -> Text {
  bytes = io.reader_or_stdin(file?.path()).read_all() catch e {
    fail Failure { exit_code: 2, message: "The document can't be read. {e.unquoted()}." }
  }

  bytes.into_text() else fail Failure { exit_code: 2, message: "The document isn't UTF-8 text." }
}

fn run(options: Options) {
  // What's printed is the whole report on the text that was read, by the options that were given.
  claim if succeeds {
    any read_source(file) returned source {
      file == options.file
        and any Document.split(_, _, _, _) returned split {
          split.source == source
            and Scheme.parse(
              options.scheme, options.attachments, options.divisions,
            ) returns declared
            and {
              found = findings.examine(split, declared, options.extra_deletions)
              io.printed()
                == if options.all {
                  report.read_through(split, found).join("")
                } else {
                  report.changes(split, found, options.brief).join("\n") + "\n"
                }
            }
        }
    }
  }

  // The old aid guesses by the declared scheme, and starts at the line that was asked for.
  claim before Document.split(_, styles, heading_words, start) {
    Scheme.parse(options.scheme, options.attachments, options.divisions) returns declared
      and styles == declared.styles()
      and heading_words == declared.heading_words()
      and start == options.start
  }

  declared = Scheme.parse(options.scheme, options.attachments, options.divisions) catch e {
    fail Failure { exit_code: 2, message: e.message }
  }

  source = read_source(options.file)
  split = Document.split(
    source,
    declared.styles(),
    declared.heading_words(),
    options.start,
  ) catch _ {
    fail Failure { exit_code: 1, message: "The old aid altered the text, so nothing is reported." }
  }

  found = findings.examine(split, declared, options.extra_deletions)
  output = if options.all {
    report.read_through(split, found).join("")
  } else {
    report.changes(split, found, options.brief).join("\n") + "\n"
  }

  io.with_stdout(add => add(output)) catch e {
    fail Failure { exit_code: 3, message: "The output is incomplete. {e.unquoted()}." }
  }
}

fn main() -> u8 {
  options = cli.read<Options>("which-paragraph") catch e { return cli.report(e) }
  run(options) catch failure {
    return io.report(failure.exit_code, "{system.unquoted_line(failure.message)}")
  }

  0
}
