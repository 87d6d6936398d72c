import ./helpers { parse }

test "nodes know their parents, children and extent" {
  // 0 Module, 1 Assign, 2 x, 3 +, 4 a, 5 b, 6 pass
  tree = parse("x = a + b\npass")
  expect tree.children(root) == [1, 6] and tree.children(3) == [4, 5] and tree.children(6) == []
  expect [1, 2, 3, 4, 5, 6].map(id => tree.parent(id)) == [0, 1, 1, 3, 3, 0]
  expect [1, 2, 3, 4, 5, 6].map(id => tree.index_in_parent(id)) == [0, 0, 1, 0, 1, 1]
  expect [0, 1, 2, 3, 6].map(id => tree.end(id)) == [7, 6, 3, 6, 7]
}

test "a chain goes on through an else that holds only an if" {
  // 1, 4 and 7 are the branches, 10 is a separate `if`, and 13 is `pass`.
  tree =
    parse("if a: pass\nelif b:\n  pass\nelse:\n  if c: pass\n  else:\n    if d: pass\n    pass")
  expect tree.chain(1) == [1, 4, 7] and tree.else_part(7) == [10, 13]
  expect [1, 4, 7, 10].map(id => tree.chain_head(id)) == [1, 1, 1, 10]
  expect [1, 4, 7, 10].map(id => tree.branch_end(id)) == [4, 7, 10, 13]
  expect tree.branch_lines(4) == Lines { first: 2, last: 3 }
}

test "a folder's tree has each file's module below its root" {
  // 1 and 3 are the modules, and the last file is empty.
  tree = Tree.of_files(["pass", "x = 1", ""].map(source => parse(source).nodes))
  expect tree.modules == [1, 3, 7] and tree.children(root) == tree.modules
  expect [1, 2, 3, 6, 7].map(id => tree.file_of(id)) == [0, 0, 1, 1, 2]
  expect tree.excerpt([3, 4, 5, 6]).nodes == parse("x = 1").nodes
}
