// astdiff OLD NEW, for two files or two folders
//
// Exits as diff does: with 0 if there are no edits, 1 if there are some, and 2 for trouble.
import cli
import io
import system
import ./account { FailedCheck }
import ./compare { Parsed, have_same_tree }
import ./disk
import ./folders
import ./listing
import ./parts { Part }
import ./report { says_no_edits }
import ./sections
import ./slips
import ./survey

// Compares two Python files, or two folders of them, and lists the moves, renames and edits.
data Options {
  before: cli.File,
  after: cli.File,
  only: List<Text>,  // in two folders, list only the changes at or under PATH
}

Options is cli.Cli { before as "OLD", after as "NEW", only as "--only PATH" }

type Failure { message: Text }

fn parse_file(file: cli.File) -> Parsed {
  claim if succeeds {
    any io.read(path, _) returned contents {
      path == file.path() and any compare.parse(source) returned parsed {
        source == contents and parsed.nodes == result.nodes
      }
    }
  }

  source = io.read(file.path()) catch e { fail Failure { message: "{e.unquoted()}" } }
  compare.parse(source) catch e { fail Failure { message: e.message_for("{file}") } }
}

const failed_check = "the account that was found doesn't match the files, which is a bug"

fn print(text: Str) {
  io.with_stdout(add => add(text)) catch e {
    fail Failure { message: "the output is incomplete: {e.text()}" }
  }
}

fn report_trouble(message: Str) -> u8 { io.report(2, "astdiff: {system.unquoted_line(message)}") }

// This and the next function return the exit code.
fn compare_files(options: Options) -> u8 {
  if not options.only.is_empty() { fail Failure { message: "--only is for folders" } }

  summary = compare.summarize(
    parse_file(options.before),
    parse_file(options.after),
  ) catch FailedCheck(_) {
    fail Failure { message: failed_check }
  }

  print(summary.text)
  if summary.has_edits { 1 } else { 0 }
}

fn compare_folders(options: Options) -> u8 {
  // Trouble never reads as "No edits."
  claim if succeeds {
    io.printed() is some(text) and says_no_edits(text) == (result == 0)
  }

  files = disk.read_folders(options.before, options.after) catch e {
    fail Failure { message: e.unquoted() }
  }

  part = Part { paths: options.only }
  mistyped = slips.find(files, part)
  for path in mistyped {
    _ = report_trouble("--only \"{path}\" takes in no file to compare")
  }

  if not mistyped.is_empty() { return 2 }

  summary = folders.summarize(files, part) catch FailedCheck(_) {
    fail Failure { message: failed_check }
  }

  for message in summary.troubles { _ = report_trouble(message) }
  print(summary.text)
  if not summary.troubles.is_empty() { 2 } else if summary.has_edits { 1 } else { 0 }
}

// One folder is enough, so that it's the other operand that a message names.
fn names_folder(options: Options) -> Bool {
  disk.is_folder(options.before.path()) or disk.is_folder(options.after.path())
}

// Whether the files that the command line names were parsed, and this is the truth about them.
spec fn is_verdict(are_same: Bool) -> Bool {
  any cli.read<Options>(_, _, _, _, _) returned options {
    any parse_file(old_file) returned before {
      any parse_file(new_file) returned after {
        old_file == options.before
          and new_file == options.after
          and are_same == have_same_tree(before, after)
      }
    }
  }
}

spec fn has_printed_summary() -> Bool {
  any cli.read<Options>(_, _, _, _, _) returned options {
    any compare.summarize(before, after) returned summary {
      was_parsed(options.before, before)
        and was_parsed(options.after, after)
        and io.printed() == summary.text.bytes
    }
  }
}

spec fn was_parsed(file: cli.File, parsed: Parsed) -> Bool {
  any parse_file(named) returned found { named == file and found.nodes == parsed.nodes }
}

// Whether these are the files in the folders that the command line names, and this is the truth
// about those in its part. With a 1, each one that came, went or has another tree is named.
spec fn is_folder_verdict(code: u8) -> Bool {
  any cli.read<Options>(_, _, _, _, _) returned options {
    any disk.read_folders(before, after) returned files {
      any folders.summarize(_, part) returned _ {
        before == options.before
          and after == options.after
          and part.paths == options.only
          and (code == 0
            or any file in files { listing.belongs(file, part) and survey.is_changed(file) })
          and every file in files {
            not listing.belongs(file, part)
              or survey.is_unchanged(file)
              or (code == 1 and io.printed() is some(text) and sections.names(text, file.path))
          }
      }
    }
  }
}

spec fn has_no_slip() -> Bool {
  any cli.read<Options>(_, _, _, _, _) returned options {
    options.only.is_empty() or any disk.read_folders(before, after) returned files {
      before == options.before
        and after == options.after
        and every typed in options.only { slips.finds_file(typed, files) }
    }
  }
}

fn main() -> u8 {
  claim result <= 2

  // The exit code and "No edits." both tell the truth about the trees.
  claim if result < 2 and not names_folder returned true { is_verdict(result == 0) }
  claim if result < 2 { not names_folder returned true or is_folder_verdict(result) }
  claim if result < 2 {
    io.printed() is some(text) and says_no_edits(text) == (result == 0)
  }

  // **A typing slip never passes for "No edits.",** and nor does `--only` with two files.
  claim if result < 2 { has_no_slip() }

  // What's printed is the summary of those two files, and nothing else.
  claim if result < 2 and not names_folder returned true { has_printed_summary() }

  options = cli.read<Options>("astdiff") catch e { return cli.report(e) }
  (if names_folder(options) {
    compare_folders(options)
  } else {
    compare_files(options)
  }) catch failure {
    report_trouble(failure.message)
  }
}
