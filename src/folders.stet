// The whole comparison of two folders, from their files' bytes to the text that's printed.
import ./account { FailedCheck }
import ./compare { Parsed }
import ./imports { Unchanged }
import ./listing { File, belongs }
import ./pairing { Label, Pair, path_order }
import ./parts { Part }
import ./phrases { Source, shown_path }
import ./report { Report, says_no_edits }
import ./sections { names, names_all }
import ./survey { Survey, has_same_bytes, is_changed, is_unchanged }
import ./syntax { Node, Syntax }
import ./transfers
import ./tree { FileIndex, Tree }
import ./versions { Versions }

// There's a message in `troubles` for each file that couldn't be compared.
pub data Summary { text: Text, has_edits: Bool, troubles: List<Text> }

// One version of all the files that differ.
data Folder { syntaxes: List<Syntax> = [], files: List<List<Node>> = [] }

fn Folder.add(edit self, take parsed: Parsed) {
  @syntaxes.push(take parsed.syntax)
  @files.push(take parsed.nodes)
}

// Returns the part's sections, and how many of its statements in these pairs were only reformatted.
fn describe(take pairs: List<Pair>, unchanged: [Unchanged], part: Part) -> (Text, Size) {
  claim if succeeds { result.0.is_empty() or result.0.starts_with("=") }

  // No entry is printed without passing the account's checks.
  claim before sections.write(_, _, listed) { account.account_for returned listed }

  // Without `--only`, no entry is left out.
  claim before sections.write(shown, _, _) { not part.paths.is_empty() or shown.outside.is_empty() }

  var labels = List<Label>(), before = Folder {}, after = Folder {}, outside = Set<FileIndex>()
  for file, pair in take pairs {
    if not part.takes_in(pair.label.path) and not part.takes_in(pair.label.old_path()) {
      outside.add(file)
    }

    labels.push(pair.label)
    before.add(take pair.before)
    after.add(take pair.after)
  }

  versions = Versions(Tree.of_files(take before.files), Tree.of_files(take after.files))
  old_order =
    List.filled_by(labels.size, file => file).sorted_by(file => path_order(labels[file].old_path()))
  matching = transfers.match_files(versions, old_order)
  stale_imports = imports.find_stale(versions, matching, labels, unchanged)
  entries = account.account_for(versions, matching, Set.of(stale_imports.keys()))
  old_paths = labels.map(label => shown_path(label.old_path()))
  new_paths = labels.map(label => shown_path(label.path))
  report = Report {
    before: Source {
      syntaxes: before.syntaxes,
      tree: versions.before.tree,
      partners: matching.in_after,
      paths: old_paths,
    },
    after: Source {
      syntaxes: after.syntaxes,
      tree: versions.after.tree,
      partners: matching.in_before,
      paths: new_paths,
    },
    stale_imports,
    outside,
  }

  (sections.write(report, labels, entries), compare.count_reformatted(report, versions))
}

pub fn summarize(take files: List<File>, part: Part) -> Summary {
  // **No file slips through.**
  claim if succeeds and result.troubles.is_empty() {
    every file in old files {
      not belongs(file, part)
        or is_unchanged(file)
        or (result.has_edits and names(result.text, file.path))
    }
  }

  claim if succeeds and result.has_edits {
    any file in old files { belongs(file, part) and is_changed(file) }
  }

  // Nothing outside the part can spoil the answer for a part that wasn't touched.
  claim if succeeds
      and every file in old files { not belongs(file, part) or has_same_bytes(file) } {
    says_no_edits(result.text)
  }

  claim if succeeds {
    says_no_edits(result.text) == (not result.has_edits and result.troubles.is_empty())
  }

  files.sort_by(file => path_order(file.path))
  (inside, outside) = listing.split(files, part)
  var survey = Survey(inside)
  has_edits = not survey.changed_paths.is_empty()

  // Nothing can have entered or left a part that didn't change.
  if has_edits { survey.add_outside(outside) }
  (body, count) = describe(pairing.join_moved_files(take survey.pairs), survey.unchanged, part)
  is_all_clear = not has_edits and survey.troubles.is_empty()
  text =
    report.with_footer(if is_all_clear { "No edits.\n" } else { body }, survey.reformatted + count)
  if not names_all(text, survey.changed_paths) { fail FailedCheck {} }

  Summary { text, has_edits, troubles: take survey.troubles }
}
