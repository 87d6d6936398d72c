// Decides which nodes of the two trees go together. Any matching of nodes of the same kind gives
// correct edits, so what's here only affects how short and natural the account is.
part branches, children, headings, lone_changes, strays

import ./alignment { Alignment, Side }
import ./entries
import ./lists { same_items, same_keys, unique_by }
import ./lone_branch
import ./lone_statement
import ./matching { Matching }
import ./namesakes { Namesakes }
import ./rising { Item }
import ./similarity { Extent, Profile }
import ./spans { LeftOut }
import ./tree { Id, Tree, root }
import ./versions { Detail, Heading, Shape, Version, Versions }

// Smaller pieces of code turn up in unrelated places by chance.
const min_statement_size = 5
const min_expression_size = 12

// How alike two nodes have to be, if something else suggests that they go together.
const min_likeness = 0.5

// How many statements up from an identical subtree to look for parents.
const max_parent_levels = 4

type Matcher {
  versions: read Versions,
  matching: Matching,

  // The nodes of definitions that may have moved intact. Until `pair_intact_definitions` has placed
  // those, they can only be paired whole, with a copy.
  reserved_before: List<Bool>,
  reserved_after: List<Bool>,

  // The heads of the chains whose branches have been compared, and whether any were paired.
  compared_chains: Map<(Id, Id), Bool> = Map(),
}

pub fn match_trees(versions: Versions) -> Matching {
  var matcher = Matcher {
    versions,
    matching: Matching(versions.before.tree.size(), versions.after.tree.size()),
    reserved_before: intact_nodes(versions.before, versions.after),
    reserved_after: intact_nodes(versions.after, versions.before),
  }

  matcher.pair(root, root)
  matcher.pair_around_lone_changes()
  matcher.pair_unique_subtrees()
  matcher.pair_namesakes()
  matcher.pair_unique_branches()
  matcher.pair_blocks_around_intact()
  matcher.pair_similar_parents()
  matcher.pair_descendants()

  // Definitions that have copies are left for now, so that each stays in its place if it can.
  matcher.pair_intact_definitions()
  matcher.pair_descendants()
  matcher.pair_edited_definitions()
  matcher.pair_descendants()
  matcher.pair_leftover_blocks()
  matcher.matching
}

// Whether finding this subtree somewhere else means that it moved there.
fn is_distinctive(tree: Tree, id: Id) -> Bool {
  match tree.category(id) {
    :definition => true
    :statement => tree.subtree_size(id) >= min_statement_size
    :identifier | :other => tree.subtree_size(id) >= min_expression_size
  }
}

// Pairs two nodes that seem to go together. For branches, that only means that their chains do.
fn Matcher.pair(edit self, before: Id, after: Id) {
  is_of_chains = @versions.before.tree.is_branch(before)
    and @matching.are_free(before, after)
    and not @versions.are_identical(before, after)
  if is_of_chains and @pair_chains(before, after) and not @are_last_branches(before, after) {
    return
  }

  @pair_nodes(before, after)
}

// Pairs two nodes if they're free, and their whole subtrees if those are identical.
fn Matcher.pair_nodes(edit self, before: Id, after: Id) {
  if not @matching.are_free(before, after) { return }

  if @versions.are_identical(before, after) {
    is_part = @reserved_before[@versions.before.tree.parent(before)]
      or @reserved_after[@versions.after.tree.parent(after)]
    if is_part { return }
    @matching.pair_subtrees(before, after, @versions.before.tree.subtree_size(before))
  } else if not @reserved_before[before] and not @reserved_after[after] {
    @matching.pair(before, after)
  }
}

fn unique_subtrees(version: Version) -> Map<Shape, Id> {
  tree = version.tree
  unique_by(tree.ids(), id => if is_distinctive(tree, id) { version.shape(id) } else { none })
}

// Pairs the subtrees that occur once in each tree, outermost first.
fn Matcher.pair_unique_subtrees(edit self) {
  olds = unique_subtrees(@versions.before)
  news = unique_subtrees(@versions.after)
  for (before, after) in same_keys(olds, news) { @pair(before, after) }
}

// Pairs the definitions that have the same name in the same scope, however much they've changed.
fn Matcher.pair_namesakes(edit self) {
  var namesakes = Namesakes(@versions, @matching)
  while namesakes.next_pair(@matching) is some((before, after)) { @pair(before, after) }
}

// Returns the nearest statements above a node, up to its holder.
fn unmatched_parents(tree: Tree, partners: [Id?], id: Id) -> List<Id> {
  var parents = List<Id>(), at = tree.parent(id)
  while partners[at] is none and parents.size < max_parent_levels {
    if tree.is_statement(at) { parents.push(at) }
    at = tree.parent(at)
  }

  parents
}

// The score is the likeness, or more if there's another sign that the nodes go together.
data Candidate { before: Id, after: Id, likeness: F64, score: F64 }

fn Matcher.pair_best_first(edit self, take candidates: List<Candidate>) {
  candidates.sort_by(candidate => -candidate.score)
  for candidate in candidates { @pair(candidate.before, candidate.after) }
}

// Pairs similar statements that have matched nodes inside them. This finds a function that was
// renamed or moved, and also edited.
fn Matcher.pair_similar_parents(edit self) {
  old_tree = @versions.before.tree
  new_tree = @versions.after.tree
  var parents = Set<(Id, Id)>()
  for id, partner in @matching.in_after {
    other = partner else continue
    for before in unmatched_parents(old_tree, @matching.in_after, id) {
      for after in unmatched_parents(new_tree, @matching.in_before, other) {
        if old_tree.row(before).kind == new_tree.row(after).kind { parents.add((before, after)) }
      }
    }
  }

  var old_profiles = Map<Id, Profile>(), new_profiles = Map<Id, Profile>()
  var candidates = List<Candidate>()
  for (before, after) in parents {
    likeness = if could_be_alike(@versions, before, after) {
      old_profile = old_profiles.get_or_insert_by(before, () => Profile(old_tree, before))
      old_profile.likeness(new_profiles.get_or_insert_by(after, () => Profile(new_tree, after)))
    } else {
      0.0
    }

    score = if @is_block_in_place(before, after) { 1.0 + likeness } else { likeness }
    if score >= min_likeness {
      candidates.push(Candidate { before, after, likeness, score })
    }
  }

  @pair_best_first(candidates)
}

// A quick test that saves comparing a large subtree with many small ones.
fn could_be_alike(versions: Versions, before: Id, after: Id) -> Bool {
  old_size = versions.before.tree.subtree_size(before)
  new_size = versions.after.tree.subtree_size(after)
  versions.before.tree.row(before).kind == versions.after.tree.row(after).kind
    and max(old_size, new_size) <= 4 * min(old_size, new_size)
}
