import ./helpers { call, f, g, versions_of }
import ./matcher

// Returns the old lines of the nodes that moved.
fn moved_lines(before: Str, after: Str) -> List<Int> {
  versions = versions_of(before, after)
  matching = matcher.match_trees(versions)
  side = align(versions, matching).before
  var lines = List<Int>()
  for id in 1..side.tree.size() {
    if side.partners[id] is not none and not side.stays[id] {
      lines.push(side.tree.nodes[id].lines.first)
    }
  }

  lines
}

test "as few nodes as possible move" {
  expect moved_lines(f + g + call, g + call + f) == [1]
  expect moved_lines(f + g + call, call + f + g) == [3]
}

test "of a function and a call that swap, it's the function that moves" {
  expect moved_lines(f + call, call + f) == [1] and moved_lines(call + f, f + call) == [2]
}

test "a statement that's wrapped stays, but a function moves" {
  expect moved_lines(call + f, "if x:\n  {call}  {f}") == [2]
}

test "a fragment knows what it keeps and what it follows" {
  // In the second, 1 is f, 3 is the `if`, 4 is x and 5 is the call.
  versions = versions_of(f + call, "{f}if x:\n  {call}")
  matching = matcher.match_trees(versions)
  expect align(versions, matching).after.fragments_under(0)
    == [Fragment { top: 3, nodes: [3, 4], kept: [5], children: [5], previous: 1 }]
}
