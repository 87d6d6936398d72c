import ./account
import ./entries
import ./helpers { parse, versions_of }
import ./matcher
import ./model { apply, apply_with_ids }
import ./programs { Script, drafts }

// 0 Module, 1 Expr, 2 Call, 3 f, 4 a, 5 b, 6 pass
const source = "f(a, b)\npass"

fn yields(edits: [Edit], expected: Str) -> Bool {
  before = parse(source)
  after = parse(expected)
  (rows, ids) = apply_with_ids(before, edits) else return false
  rows == after.rows() and check(before, edits, Outcome { tree: after, ids })
}

fn argument(index: Size, call: Id = 2) -> Place { Place { parent: call, index, field: "args" } }

test "each kind of edit does what it says" {
  expect yields([], source)
  expect yields([:change(4, "c")], "f(c, b)\npass")
  expect yields([:delete(6), :delete(4)], "f(b)")
  expect yields([:insert(9, "Name", "c", argument(2))], "f(a, c, b)\npass")
  expect yields([:move(4, argument(2))], "f(b, a)\npass")
  expect yields([:move(6, Place { parent: 0, index: 0, field: "body" })], "pass\nf(a, b)")
}

test "a node can move into one that's inserted later in the list" {
  edits: List<Edit> = [
    :move(4, argument(1, call: 7)),
    :move(3, Place { parent: 7, index: 0, field: "func" }),
    :insert(7, "Call", "", Place { parent: 2, index: 0, field: "func" }),
  ]

  expect yields(edits, "f(a)(b)\npass")
}

test "edits that don't make a tree are refused" {
  edits = each<List<Edit>>(
    [:delete(0)],
    [:delete(7)],
    [:delete(2)],  // Its children are left with no parent.
    [:delete(4), :delete(4)],
    [:delete(4), :move(4, argument(1))],
    [:delete(4), :change(4, "c")],
    [:change(4, "c"), :delete(4)],
    [:change(4, "c"), :change(4, "d")],
    [:delete(4), :insert(4, "Name", "c", argument(1))],
    [:insert(7, "Name", "c", argument(1)), :insert(7, "Name", "d", argument(2))],
    [:insert(7, "Name", "c", argument(1)), :insert(8, "Name", "d", argument(1))],
    [:insert(7, "Name", "c", argument(4))],
    [:insert(7, "Name", "c", argument(0, call: 8))],
    [:move(1, argument(1))],  // That's inside itself.
  )

  expect apply(parse(source), edits) is none
}

test "the check refuses a difference that no edit makes" {
  (expected, ids) = each<(Str, List<Id>)>(
    ("f(a, c)\npass", [0, 1, 2, 3, 4, 5, 6]),
    ("f(a, b)\nbreak", [0, 1, 2, 3, 4, 5, 6]),
    ("f(a)\npass", [0, 1, 2, 3, 4, 6]),
    ("f(a, b, b)\npass", [0, 1, 2, 3, 4, 5, 7, 6]),
    ("f(a, b, b)\npass", [0, 1, 2, 3, 4, 5, 5, 6]),
    ("f(b, a)\npass", [0, 1, 2, 3, 5, 4, 6]),
    ("a(f, b)\npass", [0, 1, 2, 4, 3, 5, 6]),
  )

  expect not check(parse(source), [], Outcome { tree: parse(expected), ids })
}

type Slip = lost | repeated | node(u8) | parent(u8) | index(u8) | field | value | kind

fn Place.with_slip(self, slip: Slip) -> Place {
  match slip {
    :parent(parent) => Place { ..self, parent }
    :index(index) => Place { ..self, index: index % 4 }
    :field => Place { ..self, field: "orelse" }
    else => self
  }
}

fn Edit.with_slip(self, slip: Slip) -> List<Edit> {
  match (self, slip) {
    (_, :lost) => []
    (_, :repeated) => [self, self]
    (:insert(_, kind, value, place), :node(node)) => [:insert(node, kind, value, place)]
    (:insert(node, _, value, place), :kind) => [:insert(node, "Name", value, place)]
    (:insert(node, kind, _, place), :value) => [:insert(node, kind, "a", place)]
    (:insert(node, kind, value, place), _) => [:insert(node, kind, value, place.with_slip(slip))]
    (:delete(_), :node(node)) => [:delete(node)]
    (:move(_, place), :node(node)) => [:move(node, place)]
    (:move(node, place), _) => [:move(node, place.with_slip(slip))]
    (:change(_, value), :node(node)) => [:change(node, value)]
    (:change(node, _), :value) => [:change(node, "a")]
    else => [self]
  }
}

test "the check agrees with applying the edits, when one of them may be wrong" (
  script: Script,
  slips: [(u16, Slip); 4],
) {
  (before, after) = drafts(script)
  versions = versions_of(before, after)
  matching = matcher.match_trees(versions)
  ids = entries.edit_ids(matching)
  steps = account.account_for(versions, matching).flat_map(entry => entry.edits)
  if steps.is_empty() { return }

  for (drawn, slip) in slips {
    at = Int(drawn) % steps.size
    edits = steps[..at] + steps[at].with_slip(slip) + steps[at + 1..]
    expect check(versions.before.tree, edits, Outcome { tree: versions.after.tree, ids })
      == (apply_with_ids(versions.before.tree, edits) == (versions.after.tree.rows(), copy ids))
  }
}
