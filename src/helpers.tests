import ./folders
import ./parts { Part }
import ./syntax { Syntax }
import ./tree { Tree }
import ./versions { Versions }

pub fn parse(source: Str) -> Tree { Tree(Syntax.parse(source).nodes()) }

pub fn versions_of(before: Str, after: Str) -> Versions { Versions(parse(before), parse(after)) }

fn parse_files(sources: [Text]) -> Tree {
  Tree.of_files(sources.map(source => Syntax.parse(source).nodes()))
}

pub fn folder_versions(before: [Text], after: [Text]) -> Versions {
  Versions(parse_files(before), parse_files(after))
}

// Compares two folders, each of which is a list of paths and sources.
pub fn folder_summary(
  before: [(Text, Text)],
  after: [(Text, Text)],
  only: [Text] = [],
) -> folders.Summary {
  var files = Map<Text, folders.File>()
  for (path, _) in before + after {
    files[path] = folders.File { path, before: :absent, after: :absent }
  }

  for (path, source) in before { files[path].before = :file("old/{path}", copy source.bytes) }
  for (path, source) in after { files[path].after = :file("new/{path}", copy source.bytes) }
  folders.summarize(files.values(), Part { paths: only })
}

// Returns the lines that are printed, with single spaces, and without blank ones or tables'
// headings.
pub fn folder_rows(before: [(Text, Text)], after: [(Text, Text)], only: [Text] = []) -> List<Text> {
  rows = folder_summary(before, after, only).text.lines().map(line => line.words().list().join(" "))
  rows.filter(row => row is not ("" | "old new"))
}
