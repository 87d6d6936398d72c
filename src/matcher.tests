import ./helpers { versions_of }

// Returns the first lines of each statement that has a partner, and of that partner.
fn paired_lines(before: Str, after: Str) -> List<(Int, Int)> {
  versions = versions_of(before, after)
  var pairs = List<(Int, Int)>()
  for id, partner in match_trees(versions).in_after {
    if partner is some(other) and versions.before.is_statement(id) {
      pairs.push((versions.before.nodes[id].lines.first, versions.after.nodes[other].lines.first))
    }
  }

  pairs
}

test "an identical subtree is matched whole, wherever it is" {
  expect paired_lines("def f():\n  pass", "class A:\n  def f():\n    pass") == [(1, 2), (2, 3)]
}

test "a small statement in an unrelated place isn't matched" {
  expect paired_lines("def f():\n  return 0\nclass A: pass", "class A: pass\nclass B:\n  return 0")
    == [(3, 1), (3, 1)]
}
