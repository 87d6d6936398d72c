// Which node of the old tree became which node of the new one.
import ./tree { Id }

pub type Matching { pub readonly in_after: List<Id?>, pub readonly in_before: List<Id?> }
  // A node's partner has that node as its own partner.
  claim points_back(@in_after, @in_before) and points_back(@in_before, @in_after)

spec fn points_back(forward: [Id?], backward: [Id?]) -> Bool {
  every id in 0..forward.size {
    if forward[id] is some(partner) { 0 <= partner < backward.size and backward[partner] == id }
  }
}

// **Nothing is counted twice.** No two nodes, of either tree, are matched with the same node.
pub proof fn each_node_is_matched_at_most_once(matching: Matching, a: Size, b: Size) {
  claim if a < b < matching.in_after.size and matching.in_after[a] is not none {
    matching.in_after[a] != matching.in_after[b]
  }

  claim if a < b < matching.in_before.size and matching.in_before[a] is not none {
    matching.in_before[a] != matching.in_before[b]
  }
}

pub fn Matching.new(before_size: Size, after_size: Size) -> Matching {
  Matching { in_after: List.filled(before_size, none), in_before: List.filled(after_size, none) }
}

pub fn Matching.are_free(self, before: Id, after: Id) -> Bool {
  @in_after[before] is none and @in_before[after] is none
}

// Matches two nodes, unless either is matched already. So the surest pairs should come first.
pub fn Matching.pair(edit self, before: Id, after: Id) {
  claim if old @are_free(before, after) { @in_after[before] == after }
  claim @in_after.size == old @in_after.size
  claim every id in 0..@in_after.size {
    if (old @in_after)[id] is not none { @in_after[id] == (old @in_after)[id] }
  }

  if @are_free(before, after) {
    @in_after[before] = after
    @in_before[after] = before
  }
}

// Pairs the nodes of two identical subtrees of this size, apart from any that are matched already.
pub fn Matching.pair_subtrees(edit self, before: Id, after: Id, size: Int) {
  for offset in 0..size { @pair(before + offset, after + offset) }
}

test "the first pair that a node is in is the one that lasts" {
  var matching = Matching(2, 3)
  matching.pair(0, 2)
  matching.pair(0, 1)
  matching.pair(1, 2)
  expect matching.in_after == [2, none] and matching.in_before == [none, none, 0]
}
