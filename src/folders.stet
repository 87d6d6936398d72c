// The whole comparison of two folders, from their files' bytes to the text that's printed.
import ./account
import ./compare { Parsed }
import ./entries { Entry }
import ./imports { Unchanged }
import ./pairing { Fate, Label, Pair, path_order }
import ./phrases { Source, shown_path }
import ./report { Report }
import ./syntax { Node, Syntax }
import ./transfers
import ./tree { Tree }
import ./versions { Versions }

// What one folder has at a path. The name is the one to give in a message.
pub type Content = absent | file(name: Text, bytes: List<u8>) | unreadable(message: Text)

pub data File { path: Text, before: Content, after: Content }

// There's a message in `troubles` for each file that couldn't be compared.
pub data Summary { text: Text, has_edits: Bool, troubles: List<Text> }

// What comparing files path by path has found.
data Survey {
  pairs: List<Pair> = [],
  unchanged: List<Unchanged> = [],
  reformatted: Size = 0,
  troubles: List<Text> = [],
}

fn has_same_bytes(file: File) -> Bool {
  file.before is :file(_, before) and file.after is :file(_, after) and before == after
}

fn fate_of(file: File) -> Fate {
  if file.before is :absent { :added } else if file.after is :absent { :deleted } else { :edited }
}

fn parse(content: Content, edit troubles: List<Text>) -> Parsed? {
  (name, source): (Str, [u8]) = match content {
    :absent => ("", [])
    :file(name, bytes) => (name, bytes)
    :unreadable(message) => {
      troubles.push(message)
      return none
    }
  }

  compare.parse(source) catch e {
    troubles.push(e.message_for(name))
    return none
  }
}

fn Survey.add_unchanged(edit self, file: File) {
  :file(_, source) = file.after else panic("both folders have it")
  @unchanged.push(Unchanged { path: file.path, source })
}

fn Survey.add(edit self, file: File) {
  if has_same_bytes(file) {
    @add_unchanged(file)
    return
  }

  old_version = parse(file.before, edit @troubles)
  new_version = parse(file.after, edit @troubles)
  before = take old_version else return
  after = take new_version else return
  fate = fate_of(file)

  // A file that was only reformatted is done with here, so its trees needn't be kept.
  if fate == :edited and before.rows() == after.rows() {
    @reformatted += compare.summarize(before, after).reformatted
    @add_unchanged(file)
  } else {
    @pairs.push(Pair { label: Label { path: file.path, fate }, before, after })
  }
}

// One version of all the files that differ.
data Folder { syntaxes: List<Syntax> = [], files: List<List<Node>> = [] }

fn Folder.add(edit self, take parsed: Parsed) {
  @syntaxes.push(take parsed.syntax)
  @files.push(take parsed.nodes)
}

fn heading(label: Label) -> Text {
  fate: Text = match label.fate {
    :edited => ""
    :added => " (added)"
    :deleted => " (deleted)"
    :moved(from) => " (moved from {shown_path(from)})"
  }

  "=== {shown_path(label.path)}{fate}"
}

// Returns the sections, each of which ends its last line.
fn sections(report: Report, labels: [Label], entries: [Entry]) -> List<Text> {
  var texts = List<Text>()
  for file, label in labels {
    own = entries[
      entries.partition_point(entry => entry.after.file < file)..entries.partition_point(
        entry => entry.after.file <= file
      )
    ]
    if not own.is_empty() {
      texts.push("{heading(label)}\n{report.listing(own)}\n")
    } else if label.fate != :edited {
      texts.push("{heading(label)}\n")
    }
  }

  texts
}

// Returns the sections for these pairs, and how many of their statements were only reformatted.
fn describe(take pairs: List<Pair>, unchanged: [Unchanged]) -> (List<Text>, Size) {
  var labels = List<Label>(), before = Folder {}, after = Folder {}
  for pair in take pairs {
    labels.push(pair.label)
    before.add(take pair.before)
    after.add(take pair.after)
  }

  versions = Versions(Tree.of_files(take before.files), Tree.of_files(take after.files))
  old_order =
    List.filled_by(labels.size, file => file).sorted_by(file => path_order(labels[file].old_path()))
  matching = transfers.match_files(versions, old_order)
  stale_imports = imports.find_stale(versions, matching, labels, unchanged)
  entries = account.account_for(versions, matching, Set.of(stale_imports.keys()))
  old_paths = labels.map(label => shown_path(label.old_path()))
  new_paths = labels.map(label => shown_path(label.path))
  report = Report {
    before: Source {
      syntaxes: before.syntaxes,
      tree: versions.before,
      partners: matching.in_after,
      paths: old_paths,
    },
    after: Source {
      syntaxes: after.syntaxes,
      tree: versions.after,
      partners: matching.in_before,
      paths: new_paths,
    },
    stale_imports,
  }

  (
    sections(report, labels, entries),
    compare.count_reformatted(report.before, report.after, versions),
  )
}

pub fn summarize(take files: List<File>) -> Summary {
  files.sort_by(file => path_order(file.path))
  var survey = Survey {}
  for file in files { survey.add(file) }

  has_edits = not survey.pairs.is_empty()
  (texts, count) = describe(pairing.join_moved_files(take survey.pairs), survey.unchanged)
  var parts = texts
  if not has_edits and survey.troubles.is_empty() { parts.push("No edits.\n") }
  reformatted = survey.reformatted + count
  if reformatted > 0 { parts.push(report.footer(reformatted)) }
  Summary { text: parts.join("\n"), has_edits, troubles: take survey.troubles }
}
