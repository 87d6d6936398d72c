// Compares two trees. The matcher is all heuristics, so the edits that come of it are checked
// against both trees before anyone sees them, and the claims say that no account can skip that
// check.
part mentions

import ./alignment
import ./candor { Comparison }
import ./edits { Outcome }
import ./entries { Entry }
import ./folding
import ./matching { Matching }
import ./tree { Id }
import ./versions { Versions }

pub data FailedCheck {}

// Whether applying the listed edits to the old tree gives the new one.
spec fn explains(listed: [Entry], versions: Versions, matching: Matching) -> Bool {
  after = Outcome { tree: versions.after.tree, ids: entries.edit_ids(matching) }
  edits.gives(versions.before.tree, listed.flat_map(entry => entry.edits), after)
}

fn in_source_order(take listed: List<Entry>) -> List<Entry> {
  // A deletion comes before the code that now follows it. Blocks that went from around the same
  // code stay outermost first, though the outer one may have been around more.
  listed.sort_by(entry => {
    size = if entry.action is :unwrapped(_) { 1 } else { entry.after.nodes.size }
    (entry.after.file, entry.after.lines.first, entry.after.start, size)
  })

  listed
}

// `imported` has the old top-level names that some file still imports.
pub fn account_for(
  versions: Versions,
  matching: Matching,
  imported: Set<Text> = Set(),
) -> List<Entry> {
  require matching.in_after.size == versions.before.tree.size()

  // **Reformatting isn't an edit.** Rows have nothing about layout or comments.
  claim if versions.before.tree.rows() == versions.after.tree.rows() {
    succeeds and result.is_empty()
  }

  // **No change is hidden.**
  claim if succeeds and versions.before.tree.rows() != versions.after.tree.rows() {
    explains(result, versions, matching)
      and mentions_every_difference(result, Comparison(versions, matching))
  }

  // Each entry tells what its edits do, and where.
  claim if succeeds {
    every entry in result { Comparison(versions, matching).is_candid(entry) }
  }

  // **I can follow the account down the file,** and no rename is told twice.
  claim if succeeds { folding.is_in_source_order(result) }
  claim if succeeds { folding.has_each_rename_once(result, versions) }

  // A reviewer is never told that there are no edits when there are some.
  claim if succeeds and result.is_empty() {
    versions.before.tree.rows() == versions.after.tree.rows()
  }

  if versions.before.tree.rows() == versions.after.tree.rows() { return [] }

  derived = folding.fold_runs(entries.derive(alignment.align(versions, matching)), versions)
  listed = folding.fold_renames(in_source_order(derived), versions, imported)
  ids = entries.edit_ids(matching)
  steps = listed.flat_map(entry => entry.edits)
  if not edits.check(versions.before.tree, steps, Outcome { tree: versions.after.tree, ids }) {
    fail FailedCheck {}
  }

  comparison = Comparison(versions, matching)
  if listed.is_empty() or not listed.all(entry => comparison.is_candid(entry)) {
    fail FailedCheck {}
  }

  proof no_difference_is_left_out(listed, versions, matching)
  listed
}
