// astdiff OLD NEW
//
// Exits as diff does: with 0 if there are no edits, 1 if there are some, and 2 for trouble.
import cli
import io
import system
import ./account { FailedCheck }
import ./compare
import ./syntax { Syntax }

// Compares two versions of a Python file as syntax trees, and lists the moves, renames and edits.
data Options { before: cli.File, after: cli.File }

Options is cli.Cli { before as "OLD", after as "NEW" }

type Failure { message: Text }

fn parse_file(file: cli.File) -> Syntax {
  source = io.read(file.path()) catch e { fail Failure { message: "{e.unquoted()}" } }
  Syntax.parse(source) catch e {
    place = if e.line is some(line) { "{file}:{line}" } else { "{file}" }
    fail Failure { message: "{place}: {e.message}" }
  }
}

// Returns whether there are edits.
fn run(options: Options) -> Bool {
  summary = compare.summarize(
    parse_file(options.before),
    parse_file(options.after),
  ) catch FailedCheck(_) {
    fail Failure { message: "the edits that were found don't give the new tree, which is a bug" }
  }

  io.with_stdout(add => add(summary.text)) catch e {
    fail Failure { message: "the output is incomplete: {e.text()}" }
  }

  summary.has_edits
}

fn main() -> u8 {
  options = cli.read<Options>("astdiff") catch e { return cli.report(e) }
  has_edits = run(options) catch failure {
    return io.report(2, "astdiff: {system.unquoted_line(failure.message)}")
  }

  if has_edits { 1 } else { 0 }
}
