// The whole comparison, from two parsed files to the text that's printed.
import ./account
import ./matcher
import ./matching { Matching }
import ./phrases { Source }
import ./report { Report }
import ./syntax { Syntax }
import ./tree { Tree }
import ./versions { Versions }

pub data Summary { text: Text, has_edits: Bool }

// Counts the statements that are the same but are written differently. One that's inside another
// such statement isn't counted again.
fn count_reformatted(
  before: Syntax,
  after: Syntax,
  versions: Versions,
  matching: Matching,
) -> Size {
  tree = versions.before
  var count = 0, id = 1
  while id < tree.size() {
    if tree.is_statement(id)
        and matching.in_after[id] is some(partner)
        and versions.are_identical(id, partner) {
      count += Int(before.spelling(id) != after.spelling(partner))
      id = tree.end(id)
    } else {
      id += 1
    }
  }

  count
}

pub fn summarize(before: Syntax, after: Syntax) -> Summary {
  versions = Versions(Tree(before.nodes()), Tree(after.nodes()))
  matching = matcher.match_trees(versions)
  entries = account.account_for(versions, matching)
  report = Report {
    before: Source { syntax: before, tree: versions.before },
    after: Source { syntax: after, tree: versions.after },
  }

  reformatted = count_reformatted(before, after, versions, matching)
  Summary { text: report.text(entries, reformatted), has_edits: not entries.is_empty() }
}
