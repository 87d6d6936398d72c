// The whole comparison, from two parsed files to the text that's printed.
import ./account
import ./matcher
import ./phrases { Source }
import ./report { Report }
import ./syntax { Syntax }
import ./tree { Tree }
import ./versions { Versions }

pub data Summary { text: Text, has_edits: Bool }

pub fn summarize(before: Syntax, after: Syntax) -> Summary {
  versions = Versions(Tree(before.nodes()), Tree(after.nodes()))
  matching = matcher.match_trees(versions)
  entries = account.account_for(versions, matching)
  report = Report {
    before: Source { syntax: before, tree: versions.before },
    after: Source { syntax: after, tree: versions.after },
  }

  Summary { text: report.text(entries), has_edits: not entries.is_empty() }
}
