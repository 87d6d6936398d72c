// The whole comparison of two folders, from their files' bytes to the text that's printed.
import ./account { FailedCheck }
import ./combined { Combined }
import ./compare
import ./imports { Unchanged }
import ./listing { File, belongs }
import ./pairing { Label, path_order }
import ./parts { Part }
import ./report { Report, says_no_edits }
import ./sections { names, names_all }
import ./survey { Survey, has_same_bytes, is_changed, is_unchanged }
import ./transfers
import ./tree { FileIndex }

// There's a message in `troubles` for each file that couldn't be compared.
pub data Summary { text: Text, has_edits: Bool, troubles: List<Text> }

// Returns the files that aren't in the part by either of their paths.
fn files_outside(part: Part, labels: [Label]) -> Set<FileIndex> {
  var outside = Set<FileIndex>()
  for file, label in labels {
    if not part.takes_in(label.path) and not part.takes_in(label.old_path()) { outside.add(file) }
  }

  outside
}

// Returns the part's sections, and how many of its statements in these files were only reformatted.
fn describe(changed: Combined, unchanged: [Unchanged], part: Part) -> (Text, Size) {
  claim if succeeds { result.0.is_empty() or result.0.starts_with("=") }

  // No entry is printed without passing the account's checks.
  claim before sections.write(_, _, listed) { account.account_for returned listed }

  // Without `--only`, no entry is left out.
  claim before sections.write(shown, _, _) { not part.paths.is_empty() or shown.outside.is_empty() }

  versions = changed.versions
  labels = changed.labels
  matching = transfers.match_files(versions, pairing.old_order(labels))
  stale_imports = imports.find_stale(versions, matching, labels, unchanged)
  entries = account.account_for(versions, matching, Set.of(stale_imports.keys()))
  report = Report(
    versions,
    matching,
    changed.old_syntaxes,
    changed.new_syntaxes,
    labels,
    stale_imports,
    files_outside(part, labels),
  )

  (sections.write(report, labels, entries), compare.count_reformatted(report, versions))
}

pub fn summarize(take files: List<File>, part: Part) -> Summary {
  // **No file slips through.**
  claim if succeeds and result.troubles.is_empty() {
    every file in old files {
      not belongs(file, part)
        or is_unchanged(file)
        or (result.has_edits and names(result.text, file.path))
    }
  }

  claim if succeeds and result.has_edits {
    any file in old files { belongs(file, part) and is_changed(file) }
  }

  // Nothing outside the part can spoil the answer for a part that wasn't touched.
  claim if succeeds
      and every file in old files { not belongs(file, part) or has_same_bytes(file) } {
    says_no_edits(result.text)
  }

  claim if succeeds {
    says_no_edits(result.text) == (not result.has_edits and result.troubles.is_empty())
  }

  files.sort_by(file => path_order(file.path))
  (inside, outside) = listing.split(files, part)
  var survey = Survey(inside)
  has_edits = not survey.changed_paths.is_empty()

  // Nothing can have entered or left a part that didn't change.
  if has_edits { survey.add_outside(outside) }
  changed = Combined(pairing.join_moved_files(take survey.pairs))
  (body, count) = describe(changed, survey.unchanged, part)
  is_all_clear = not has_edits and survey.troubles.is_empty()
  text =
    report.with_footer(if is_all_clear { "No edits.\n" } else { body }, survey.reformatted + count)
  if not names_all(text, survey.changed_paths) { fail FailedCheck {} }

  Summary { text, has_edits, troubles: take survey.troubles }
}
