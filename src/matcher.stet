// Decides which nodes of the two trees go together. Any matching of nodes of the same kind gives
// correct edits, so what's here only affects how short and natural the account is.
part branches, candidates, children, headings, lone_changes, parents, strays, uniques

import ./alignment { Alignment, Side }
import ./entries
import ./lists { same_items, same_keys, unique_by }
import ./lone_branch
import ./lone_statement
import ./matching { Matching }
import ./namesakes { Namesakes }
import ./rising { Item }
import ./similarity { Extent, Profile }
import ./spans { LeftOut }
import ./tree { Id, Tree, root }
import ./versions { Detail, Heading, Shape, Version, Versions }

// Smaller pieces of code turn up in unrelated places by chance.
const min_statement_size = 5
const min_expression_size = 12

type Matcher {
  versions: read Versions,
  matching: Matching,

  // The nodes of definitions that may have moved intact. Until `pair_intact_definitions` has placed
  // those, they can only be paired whole, with a copy.
  reserved_before: List<Bool>,
  reserved_after: List<Bool>,

  // The heads of the chains whose branches have been compared, and whether any were paired.
  compared_chains: Map<(Id, Id), Bool> = Map(),
}

// A pair is never undone, so the stages go from the surest evidence to the weakest.
pub fn match_trees(versions: Versions) -> Matching {
  var matcher = Matcher {
    versions,
    matching: Matching(versions.before.tree.size(), versions.after.tree.size()),
    reserved_before: intact_nodes(versions.before, versions.after),
    reserved_after: intact_nodes(versions.after, versions.before),
  }

  matcher.pair(root, root)

  // 1. Where one change explains all of a file or a function, nothing has to be guessed.
  matcher.pair_around_lone_changes()

  // 2. Code that occurs once in each version gives the later stages somewhere to start.
  matcher.pair_unique_code()

  // 3. The statements around that code may have moved, so they're paired before places count.
  matcher.pair_parents()

  // 4. Inside each pair, what's left goes by its place and its likeness.
  matcher.pair_descendants()

  // 5. Each definition that could stay in its place now has, so those that are left may have moved.
  matcher.pair_stray_definitions()

  // 6. This goes by the rows that the matching would give, so it has to come last.
  matcher.pair_leftover_blocks()
  matcher.matching
}

// Whether finding this subtree somewhere else means that it moved there.
fn is_distinctive(tree: Tree, id: Id) -> Bool {
  match tree.category(id) {
    :definition => true
    :statement => tree.subtree_size(id) >= min_statement_size
    :identifier | :other => tree.subtree_size(id) >= min_expression_size
  }
}

// Pairs two nodes that seem to go together. For branches, that only means that their chains do.
fn Matcher.pair(edit self, before: Id, after: Id) {
  is_of_chains = @versions.before.tree.is_branch(before)
    and @matching.are_free(before, after)
    and not @versions.are_identical(before, after)
  if is_of_chains and @pair_chains(before, after) and not @are_last_branches(before, after) {
    return
  }

  @pair_nodes(before, after)
}

// Pairs two nodes if they're free, and their whole subtrees if those are identical.
fn Matcher.pair_nodes(edit self, before: Id, after: Id) {
  if not @matching.are_free(before, after) { return }

  if @versions.are_identical(before, after) {
    is_part = @reserved_before[@versions.before.tree.parent(before)]
      or @reserved_after[@versions.after.tree.parent(after)]
    if is_part { return }
    @matching.pair_subtrees(before, after, @versions.before.tree.subtree_size(before))
  } else if not @reserved_before[before] and not @reserved_after[after] {
    @matching.pair(before, after)
  }
}
