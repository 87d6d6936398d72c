import ./helpers { parse }

test "nodes know their parents, children and extent" {
  // 0 Module, 1 Assign, 2 x, 3 +, 4 a, 5 b, 6 pass
  tree = parse("x = a + b\npass")
  expect tree.children(root) == [1, 6] and tree.children(3) == [4, 5] and tree.children(6) == []
  expect [1, 2, 3, 4, 5, 6].map(id => tree.parent(id)) == [0, 1, 1, 3, 3, 0]
  expect [1, 2, 3, 4, 5, 6].map(id => tree.index_in_parent(id)) == [0, 0, 1, 0, 1, 1]
  expect [0, 1, 2, 3, 6].map(id => tree.end(id)) == [7, 6, 3, 6, 7]
}
