// Pairs the branches of `if` chains. A branch's subtree has all the later branches in it, so
// subtrees that are alike say little about which branch is which.
part of matcher

// One of the two trees.
data Version { tree: read Tree, shapes: [Shape] }

fn Version.keys(self, ids: [Id]) -> List<(Text, Shape)> {
  ids.map(id => (@tree.row(id).field, @shapes[id]))
}

// Returns the branch that's the only difference between two subtrees, if `longer` has one.
fn extra_branch(longer: Version, longer_top: Id, shorter: Version, shorter_top: Id) -> Id? {
  var long = longer_top, short = shorter_top
  loop {
    if longer.tree.next_branch(long) is some(next)
        and longer.shapes[next] == shorter.shapes[short] {
      return long
    }

    long_row = longer.tree.row(long)
    short_row = shorter.tree.row(short)
    if long_row.kind != short_row.kind or long_row.value != short_row.value { return none }

    long_children = longer.tree.children(long)
    short_children = shorter.tree.children(short)
    long_keys = longer.keys(long_children)
    short_keys = shorter.keys(short_children)
    if longer.tree.next_branch(long) is some(next)
        and long_keys[..long_keys.size - 1] + longer.keys(longer.tree.else_part(next))
          == short_keys {
      return next
    }

    // Otherwise it has to be inside the only child that differs.
    if long_keys.size != short_keys.size { return none }
    [at] = List.filled_by(long_keys.size, at => at).filter(at => long_keys[at] != short_keys[at])
      else return none
    if long_keys[at].0 != short_keys[at].0 { return none }
    long = long_children[at]
    short = short_children[at]
    if not longer.tree.is_statement(long) { return none }
  }
}

// Returns a subtree's nodes, apart from a branch's own.
fn nodes_without(tree: Tree, top: Id, branch: Id?) -> List<Id> {
  var nodes = List.filled_by(tree.subtree_size(top), offset => top + offset)
  if branch is some(id) { nodes.remove_range(id - top, tree.branch_end(id) - top) }
  nodes
}

// If one branch is the only difference between two subtrees, this pairs all the rest. That takes no
// guessing, so neither a large branch nor a copy of the chain can mislead it.
fn Matcher.pair_around_branch(edit self, before: Id, after: Id) {
  old_version = Version { tree: @versions.before, shapes: @versions.before_shapes }
  new_version = Version { tree: @versions.after, shapes: @versions.after_shapes }
  removed = extra_branch(old_version, before, new_version, after)
  added = extra_branch(new_version, after, old_version, before)
  if removed is none and added is none { return }

  new_nodes = nodes_without(@versions.after, after, added)
  for at, id in nodes_without(@versions.before, before, removed) {
    @matching.pair(id, new_nodes[at])
  }
}
