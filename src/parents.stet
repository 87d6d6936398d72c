// Works up from the nodes that are paired, and pairs the statements around them.
part of matcher

// How many statements up from an identical subtree to look for parents.
const max_parent_levels = 4

// The blocks around intact definitions come first, or likeness would send one after a function that
// moved out of it.
fn Matcher.pair_parents(edit self) {
  @pair_blocks_around_intact()
  @pair_similar_parents()
}

// Returns the nearest statements above a node, up to its holder.
fn unmatched_parents(tree: Tree, partners: [Id?], id: Id) -> List<Id> {
  var parents = List<Id>(), at = tree.parent(id)
  while partners[at] is none and parents.size < max_parent_levels {
    if tree.is_statement(at) { parents.push(at) }
    at = tree.parent(at)
  }

  parents
}

// Pairs similar statements that have matched nodes inside them. This finds a function that was
// renamed or moved, and also edited.
fn Matcher.pair_similar_parents(edit self) {
  old_tree = @versions.before.tree
  new_tree = @versions.after.tree
  var parents = Set<(Id, Id)>()
  for id, partner in @matching.in_after {
    other = partner else continue
    for before in unmatched_parents(old_tree, @matching.in_after, id) {
      for after in unmatched_parents(new_tree, @matching.in_before, other) {
        if old_tree.row(before).kind == new_tree.row(after).kind { parents.add((before, after)) }
      }
    }
  }

  var old_profiles = Map<Id, Profile>(), new_profiles = Map<Id, Profile>()
  var candidates = List<Candidate>()
  for (before, after) in parents {
    likeness = if could_be_alike(@versions, before, after) {
      old_profile = old_profiles.get_or_insert_by(before, () => Profile(old_tree, before))
      old_profile.likeness(new_profiles.get_or_insert_by(after, () => Profile(new_tree, after)))
    } else {
      0.0
    }

    score = if @is_block_in_place(before, after) { 1.0 + likeness } else { likeness }
    if score >= min_likeness {
      candidates.push(Candidate { before, after, likeness, score })
    }
  }

  @pair_best_first(candidates)
}
