// Compares two trees. The matcher is all heuristics, so the edits that come of it are applied to
// the old tree before anyone sees them, and the claims say that no account can skip that check.
import ./alignment
import ./edits
import ./entries { Entry }
import ./folding
import ./matching { Matching }
import ./versions { Versions }

pub data FailedCheck {}

fn explains(listed: [Entry], versions: Versions) -> Bool {
  edits.apply(versions.before, listed.flat_map(entry => entry.edits)) == versions.after.rows()
}

fn in_source_order(take listed: List<Entry>) -> List<Entry> {
  // A deletion comes before the code that now follows it.
  listed.sort_by(entry => (entry.after.lines.first, entry.after.start, entry.after.nodes.size))
  listed
}

pub fn account_for(versions: Versions, matching: Matching) -> List<Entry> {
  // **Reformatting isn't an edit.** Rows have nothing about layout or comments.
  claim if versions.before.rows() == versions.after.rows() { succeeds and result.is_empty() }

  // **No change is hidden.**
  claim if succeeds and versions.before.rows() != versions.after.rows() {
    explains(result, versions)
  }

  // A reviewer is never told that there are no edits when there are some.
  claim if succeeds and result.is_empty() { versions.before.rows() == versions.after.rows() }

  if versions.before.rows() == versions.after.rows() { return [] }

  derived = folding.fold_runs(entries.derive(alignment.align(versions, matching)), versions)
  listed = folding.fold_renames(in_source_order(derived), versions)
  if listed.is_empty() or not explains(listed, versions) { fail FailedCheck {} }
  listed
}
