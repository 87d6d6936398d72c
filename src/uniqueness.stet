// Proves that `gives` leaves nothing open, so that the edits say all that there is to the new tree.
part of edits

// **No change is hidden.** One list of edits can't give two different trees.
pub proof fn edits_give_one_tree(before: Tree, edits: [Edit], one: Outcome, other: Outcome) {
  require gives(before, edits, one) and gives(before, edits, other)

  claim one.tree.rows() == other.tree.rows()

  agree_up_to(before, edits, one, other, one.ids.size)
  agree_up_to(before, edits, other, one, other.ids.size)
}

spec fn agree(one: Outcome, other: Outcome, end: Int) -> Bool {
  is_well_named(one)
    and is_well_named(other)
    and end <= one.ids.size
    and end <= other.ids.size
    and every at in 0..end {
      one.ids[at] == other.ids[at]
        and one.tree.parents[at] == other.tree.parents[at]
        and one.tree.nodes[at].row == other.tree.nodes[at].row
    }
}

proof fn agree_up_to(before: Tree, edits: [Edit], one: Outcome, other: Outcome, end: Int) {
  require gives(before, edits, one) and gives(before, edits, other)
  require 1 <= end <= one.ids.size

  claim agree(one, other, end)

  at = end - 1
  if at == root { return }

  agree_up_to(before, edits, one, other, at)
  is_in_both(before, edits, one, other, at)
  there = other.ids.find(one.ids[at]) else return
  is_in_both(before, edits, other, one, at)
  here = one.ids.find(other.ids[at]) else return
  same_node(before, edits, one, other, at, there)
  same_node(before, edits, other, one, at, here)
  prove one.tree.parents[at] == other.tree.parents[there]

  // The trees agree so far, so their next nodes have the same parent.
  prove one.tree.parents[at] == other.tree.parents[at]

  // That parent has as many children so far in each, so they have the same index in it too.
  prove one.tree.index_in_parent(at) == other.tree.index_in_parent(at)

  // Two different nodes here would be siblings whose order nothing decides.
  if there != at {
    prove at < there and at < here
    one.tree.later_sibling_has_higher_index(at, here)
    other.tree.later_sibling_has_higher_index(at, there)
    prove stays(before, edits, one.ids[at]) and stays(before, edits, other.ids[at])
    prove one.ids[at] < one.ids[here] and other.ids[at] < other.ids[there]
  }
}

proof fn is_in_both(before: Tree, edits: [Edit], one: Outcome, other: Outcome, at: Id) {
  require gives(before, edits, one) and gives(before, edits, other) and 0 <= at < one.ids.size

  claim other.ids.has(one.ids[at])
}

// A node with one id is the same in both, and has the same parent.
proof fn same_node(before: Tree, edits: [Edit], one: Outcome, other: Outcome, a: Id, b: Id) {
  require gives(before, edits, one) and gives(before, edits, other)
  require 0 <= a < one.ids.size and 0 <= b < other.ids.size and one.ids[a] == other.ids[b]

  claim one.tree.row(a).kind == other.tree.row(b).kind
  claim one.tree.row(a).value == other.tree.row(b).value
  claim one.tree.row(a).field == other.tree.row(b).field
  claim one.ids[one.tree.parents[a]] == other.ids[other.tree.parents[b]]
  claim stays(before, edits, one.ids[a])
    or one.tree.index_in_parent(a) == other.tree.index_in_parent(b)

  prove is_explained(before, edits, one, a) and is_explained(before, edits, other, b)
}
