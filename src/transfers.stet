// Decides which nodes of two folders' trees go together. Both have their files in the same order.
import ./matcher
import ./matching { Matching }
import ./tree { Id, Tree, root }
import ./versions { Versions }

// Returns a node and all that it reaches through unmatched ones.
fn free_part(tree: Tree, partners: [Id?], top: Id) -> List<Id> {
  [top] + matcher.free_nodes(tree, partners, tree.children(top))
}

// Matches what's free below two nodes that are paired, as if that were all there is to compare.
fn match_below(edit matching: Matching, versions: Versions, before: Id, after: Id) {
  old_ids = free_part(versions.before, matching.in_after, before)
  new_ids = free_part(versions.after, matching.in_before, after)
  parts = Versions(versions.before.excerpt(old_ids), versions.after.excerpt(new_ids))
  for at, partner in matcher.match_trees(parts).in_after {
    if partner is some(other) { matching.pair(old_ids[at], new_ids[other]) }
  }
}

pub fn match_files(versions: Versions) -> Matching {
  var matching = Matching(versions.before.size(), versions.after.size())
  matching.pair(root, root)
  for file, module in versions.before.modules {
    matching.pair(module, versions.after.modules[file])
    match_below(edit matching, versions, module, versions.after.modules[file])
  }

  matching
}
