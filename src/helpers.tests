// What several files of tests need: sample code, and ways to parse, compare and indent it.
import ./compare
import ./folders
import ./listing { File }
import ./parts { Part }
import ./syntax { Syntax }
import ./tree { Tree }
import ./versions { Versions }

pub const f = "def f(): pass\n"
pub const g = "def g(): pass\n"
pub const call = "print(a, b, c)\n"

pub fn margin(line: Str) -> Str { line[..line.size - line.trim_start().size] }

pub fn indented(lines: [Text], indent: Str = "  ") -> List<Text> {
  lines.map(line => "{indent}{line}")
}

pub fn parse(source: Str) -> Tree { Tree(Syntax.parse(source).nodes()) }

pub fn versions_of(before: Str, after: Str) -> Versions { Versions(parse(before), parse(after)) }

fn parse_files(sources: [Text]) -> Tree {
  Tree.of_files(sources.map(source => Syntax.parse(source).nodes()))
}

pub fn folder_versions(before: [Text], after: [Text]) -> Versions {
  Versions(parse_files(before), parse_files(after))
}

pub fn summary_of(before: Str, after: Str) -> compare.Summary {
  compare.summarize(compare.parse(before), compare.parse(after))
}

// Returns all that's printed for two files.
pub fn text_of(before: Str, after: Str) -> Text { summary_of(before, after).text }

fn single_spaced(lines: [Str]) -> List<Text> { lines.map(line => line.words().list().join(" ")) }

// Returns the table's rows, with single spaces between their cells.
pub fn rows(before: Str, after: Str) -> List<Text> {
  single_spaced(text_of(before, after).cut_text("\n\n").0.lines()[1..])
}

// The same, and all that follows the table. A test that expects just rows from this also checks
// that nothing is counted as reformatted.
pub fn rows_and_footer(before: Str, after: Str) -> List<Text> {
  single_spaced(text_of(before, after).lines()[1..])
}

// Compares two folders, each of which is a list of paths and sources.
pub fn folder_summary(
  before: [(Text, Text)],
  after: [(Text, Text)],
  only: [Text] = [],
) -> folders.Summary {
  var files = Map<Text, File>()
  for (path, _) in before + after { files[path] = File { path, before: :absent, after: :absent } }

  for (path, source) in before { files[path].before = :file("old/{path}", copy source.bytes) }
  for (path, source) in after { files[path].after = :file("new/{path}", copy source.bytes) }
  folders.summarize(files.values(), Part { paths: only })
}

// Returns the lines that are printed, with single spaces, and without blank ones or tables'
// headings.
pub fn folder_rows(before: [(Text, Text)], after: [(Text, Text)], only: [Text] = []) -> List<Text> {
  lines = single_spaced(folder_summary(before, after, only).text.lines())
  lines.filter(line => line is not ("" | "old new"))
}
