import ./entries { Action }
import ./helpers { call, f, folder_versions, g, versions_of }
import ./matcher
import ./model
import ./transfers

// Returns each entry's action and first lines.
fn outline(before: Str, after: Str) -> List<(Action, Int, Int)> {
  versions = versions_of(before, after)
  account_for(versions, matcher.match_trees(versions)).map(entry => {
    (entry.action, entry.before.lines.first, entry.after.lines.first)
  })
}

test "each action points to both versions" {
  expect outline(f, f) == []
  expect outline("\n" + f, f + g) == [(:inserted, 2, 2)]
  expect outline(f + g, "\n\n" + f) == [(:deleted, 2, 3)]
  expect outline(f + call, call + f) == [(:reordered, 1, 2)]
  expect outline(call, "if x:\n  {call}") == [(:wrapped(0), 1, 1)]
  expect outline("if x:\n  {call}", call) == [(:unwrapped(0), 1, 1)]
  expect outline("if x:\n  {call}", "while y:\n  {call}") == [(:replaced(1, 0, 0), 1, 1)]
  expect outline(f + "pass", f + "del x") == [(:replaced(0, 0, 0), 2, 2)]
}

test "one function in another's place is a deletion and then an insertion" {
  expect outline(f, "class A(B): x = 1") == [(:deleted, 1, 1), (:inserted, 1, 1)]
}

test "edits that don't give the new tree fail the check" {
  // An edit can't change a node's kind, so this matching can't be right.
  var matching = Matching(2, 2)
  matching.pair(0, 0)
  matching.pair(1, 1)
  expect account_for(versions_of("pass", "break"), matching) fails FailedCheck {}
}

// Matches each drawn node of the old tree with one of its kind in the new one.
fn drawn_matching(versions: Versions, pairs: [(u8, u8)]) -> Matching {
  var matching = Matching(versions.before.tree.size(), versions.after.tree.size())
  matching.pair(0, 0)
  for (drawn, choice) in pairs {
    before = Int(drawn) % versions.before.tree.size()
    var alike = List<Int>()
    for id, node in versions.after.tree.nodes {
      if node.row.kind == versions.before.tree.row(before).kind { alike.push(id) }
    }

    if not alike.is_empty() { matching.pair(before, alike[Int(choice) % alike.size]) }
  }

  matching
}

test "any matching of like nodes gives edits that pass the check" (pairs: List<(u8, u8)>) {
  versions = versions_of(
    "def f(a, b=1):\n  if a:\n    g(a + b, [a, 2])\n  else:\n    return h(a)\nx = f(1, 2 * b)",
    "x = g(f(b), a - 1)\ndef h(b):\n  def f(*a): return [b, 3]\n  if b:\n    if a: g(a + a)",
  )

  steps = account_for(versions, drawn_matching(versions, pairs)).flat_map(entry => entry.edits)
  expect model.apply(versions.before.tree, steps) == versions.after.tree.rows()
}

test "any matching of branches gives edits that pass the check" (pairs: List<(u8, u8)>) {
  chain = "if a: pass\nelif b: pass\nelif c: pass\n"
  nested = "  if d: pass\n  elif e: pass\n"
  versions = versions_of(
    "{chain}elif f:\n{nested}else:\n  pass\n{nested}",
    "while g:\n{nested}{chain}else: pass; pass\nif h:\n{nested}elif i: pass",
  )

  steps = account_for(versions, drawn_matching(versions, pairs)).flat_map(entry => entry.edits)
  expect model.apply(versions.before.tree, steps) == versions.after.tree.rows()
}

test "a folder's entries go file by file, and so do its renames" {
  versions = folder_versions(
    ["\n\nf(a)\ng(a)\npass", "h(a)\ni(a)", "a"],
    ["\n\nf(b)\ng(b)", "h(b)\ni(b)", "a"],
  )
  listed = account_for(versions, transfers.match_files(versions, [0, 1, 2]))
  expect listed.map(entry => (entry.action, entry.after.file, entry.after.lines.first))
    == [(:renamed(none), 0, 3), (:deleted, 0, 4), (:renamed(none), 1, 1)]
}
