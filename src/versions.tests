import ./helpers { versions_of }

test "subtrees are identical wherever they are" {
  // 3 is `a + b` in the first, and 4 is in the second.
  versions = versions_of("x = a + b", "f(a + b)")
  expect versions.are_identical(3, 4) and not versions.are_identical(1, 1)
}

test "a subtree's shape covers its values, and its children's order and fields" {
  (before, after) = each(("a + b", "a - b"), ("[a, b]", "[b, a]"), ("a[b:]", "a[:b]"))
  expect not versions_of(before, after).are_identical(0, 0)
}
