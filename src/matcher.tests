import ./helpers { versions_of }

// Returns the first lines of each statement that has a partner, and of that partner.
fn paired_lines(before: Str, after: Str) -> List<(Int, Int)> {
  versions = versions_of(before, after)
  var pairs = List<(Int, Int)>()
  for id, partner in match_trees(versions).in_after {
    if partner is some(other) and versions.before.tree.is_statement(id) {
      pairs.push(
        (versions.before.tree.nodes[id].lines.first, versions.after.tree.nodes[other].lines.first)
      )
    }
  }

  pairs
}

test "an identical subtree is matched whole, wherever it is" {
  expect paired_lines("def f():\n  pass", "class A:\n  def f():\n    pass") == [(1, 2), (2, 3)]
}

test "a small statement in an unrelated place isn't matched" {
  expect paired_lines("def f():\n  return 0\nclass A: pass", "class A: pass\nclass B:\n  return 0")
    == [(3, 1), (3, 1)]
}

test "definitions with one name are paired, however different" {
  expect paired_lines("class A:\n  def f(): pass", "\nclass A(B):\n  def f(a): return a")
    == [(1, 2), (2, 3)]
}

test "parents that are alike are paired through what's identical inside them" {
  body = "  print(a, b, c)\n"
  expect paired_lines("def f():\n{body}", "\ndef g():\n{body}") == [(1, 2), (2, 3)]
  expect paired_lines("if x.y:\n  if z:\n  {body}", "if x.y:\n{body}") == [(1, 1), (3, 2)]
}

test "parents that have little in common aren't paired" {
  expect paired_lines(
    "def f():\n  print(a, b, c)\n  return d + e * f - g / h, i, j, k, l",
    "def z():\n  print(a, b, c)\n  del m.n.o, p.q.r, s.t, u.v",
  ) == [(2, 2)]
}
