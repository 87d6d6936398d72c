import ./helpers { parse }

// 0 Module, 1 Expr, 2 Call, 3 f, 4 a, 5 b, 6 pass
const source = "f(a, b)\npass"

fn gives(edits: [Edit], expected: Str) -> Bool {
  apply(parse(source), edits) == parse(expected).rows()
}

fn argument(index: Size, call: Id = 2) -> Place { Place { parent: call, index, field: "args" } }

test "each kind of edit does what it says" {
  expect gives([], source)
  expect gives([:change(4, "c")], "f(c, b)\npass")
  expect gives([:delete(6), :delete(4)], "f(b)")
  expect gives([:insert(9, "Name", "c", argument(2))], "f(a, c, b)\npass")
  expect gives([:move(4, argument(2))], "f(b, a)\npass")
  expect gives([:move(6, Place { parent: 0, index: 0, field: "body" })], "pass\nf(a, b)")
}

test "a node can move into one that's inserted later in the list" {
  edits: List<Edit> = [
    :move(4, argument(1, call: 7)),
    :move(3, Place { parent: 7, index: 0, field: "func" }),
    :insert(7, "Call", "", Place { parent: 2, index: 0, field: "func" }),
  ]

  expect gives(edits, "f(a)(b)\npass")
}

test "edits that don't make a tree are refused" {
  edits = each<List<Edit>>(
    [:delete(0)],
    [:delete(7)],
    [:delete(2)],  // Its children are left with no parent.
    [:delete(4), :delete(4)],
    [:delete(4), :move(4, argument(1))],
    [:delete(4), :change(4, "c")],
    [:change(4, "c"), :delete(4)],
    [:change(4, "c"), :change(4, "d")],
    [:delete(4), :insert(4, "Name", "c", argument(1))],
    [:insert(7, "Name", "c", argument(1)), :insert(7, "Name", "d", argument(2))],
    [:insert(7, "Name", "c", argument(1)), :insert(8, "Name", "d", argument(1))],
    [:insert(7, "Name", "c", argument(4))],
    [:insert(7, "Name", "c", argument(0, call: 8))],
    [:move(1, argument(1))],  // That's inside itself.
  )

  expect apply(parse(source), edits) is none
}
