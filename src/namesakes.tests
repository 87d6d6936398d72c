import ./helpers { versions_of }

// Returns the first lines of each two namesakes.
fn namesake_lines(before: Str, after: Str, pairs_scopes: Bool) -> List<(Int, Int)> {
  versions = versions_of(before, after)
  var scopes = Matching(versions.before.tree.size(), versions.after.tree.size())
  scopes.pair(0, 0)
  var namesakes = Namesakes(versions, scopes), lines = List<(Int, Int)>()
  while namesakes.next_pair(scopes) is some((id, other)) {
    if pairs_scopes { scopes.pair(id, other) }
    lines.push(
      (versions.before.tree.nodes[id].name_line, versions.after.tree.nodes[other].name_line)
    )
  }

  lines
}

test "methods are only namesakes once their classes are paired" {
  before = "class A:\n  def f(): pass"
  after = "def f(): pass\nclass A:\n  def f(a): pass"
  expect namesake_lines(before, after, true) == [(1, 2), (2, 3)]
  expect namesake_lines(before, after, false) == [(1, 2)]
}

test "a function has no namesake in a class of its name, or if it's defined twice" {
  expect namesake_lines("def f(): pass", each("class f: pass", "def f(): a\ndef f(): b"), true)
    == []
}
