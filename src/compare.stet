// The whole comparison, from two parsed files to the text that's printed.
import ./account
import ./matcher
import ./report { Report, lists, says_no_edits }
import ./syntax { Node, Row, Syntax }
import ./tree { Tree }
import ./versions { Versions }

pub data Summary { text: Text, has_edits: Bool, reformatted: Size }

// Counts the part's statements that are the same but are written differently. One that's inside
// another such statement isn't counted again.
pub fn count_reformatted(report: Report, versions: Versions) -> Size {
  tree = versions.before.tree
  var count = 0, id = 1
  while id < tree.size() {
    if tree.is_statement(id)
        and report.before.partners[id] is some(partner)
        and versions.are_identical(id, partner) {
      var old_text = report.before.spelling(id), new_text = report.after.spelling(partner)

      // An `if` that became an `elif`, or the reverse, did so through an edit.
      if tree.is_elif(id) != versions.after.tree.is_elif(partner) {
        old_text = old_text.trim_prefix("el")
        new_text = new_text.trim_prefix("el")
      }

      count += Int(old_text != new_text and report.touches_part([id], [partner]))
      id = tree.end(id)
    } else {
      id += 1
    }
  }

  count
}

// A file, and the nodes that Python gave for it.
pub data Parsed { syntax: Syntax, nodes: List<Node> }

pub fn Parsed.rows(self) -> List<Row> { @nodes.map(node => node.row) }

pub fn parse(source: [u8]) -> Parsed {
  claim if succeeds {
    Syntax.parse(source) returned _ and Syntax.nodes returned result.nodes
  }

  syntax = Syntax.parse(source)
  nodes = syntax.nodes()
  Parsed { syntax, nodes }
}

pub spec fn have_same_tree(before: Parsed, after: Parsed) -> Bool {
  before.nodes.map(node => node.row) == after.nodes.map(node => node.row)
}

pub fn summarize(take before: Parsed, take after: Parsed) -> Summary {
  claim if have_same_tree(old before, old after) { succeeds }
  claim if succeeds { result.has_edits != have_same_tree(old before, old after) }
  claim if succeeds {
    says_no_edits(result.text) == have_same_tree(old before, old after)
  }

  // The text lists the account of these two trees.
  claim if succeeds {
    any account.account_for(compared, _, _) returned listed {
      compared.before.tree.nodes == old before.nodes
        and compared.after.tree.nodes == old after.nodes
        and lists(result.text, listed, [])
    }
  }

  versions = Versions(Tree(take before.nodes), Tree(take after.nodes))
  matching = matcher.match_trees(versions)
  entries = account.account_for(versions, matching)
  old_syntaxes: List<Syntax> = [take before.syntax]
  new_syntaxes: List<Syntax> = [take after.syntax]
  report = Report(versions, matching, old_syntaxes, new_syntaxes)
  reformatted = count_reformatted(report, versions)
  Summary {
    text: report.text(entries, reformatted),
    has_edits: not entries.is_empty(),
    reformatted,
  }
}
