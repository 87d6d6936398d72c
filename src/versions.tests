import ./helpers { versions_of }

test "subtrees are identical wherever they are" {
  // 3 is `a + b` in the first, and 4 is in the second.
  versions = versions_of("x = a + b", "f(a + b)")
  expect versions.are_identical(3, 4) and not versions.are_identical(1, 1)
}

test "a subtree's shape covers its values, and its children's order and fields" {
  (before, after) = each(("a + b", "a - b"), ("[a, b]", "[b, a]"), ("a[b:]", "a[:b]"))
  expect not versions_of(before, after).are_identical(0, 0)
}

// Returns the levels of detail at which two blocks have the same heading.
fn same_heading_at(before: Str, after: Str) -> List<Detail> {
  versions = versions_of(before, after)
  Detail.all.filter(
    detail => versions.before.heading(1, detail) == versions.after.heading(1, detail)
  )
}

test "how closely two headings are compared decides which of their differences count" {
  expect same_heading_at("if a: b", "if a: c") == [:exact, :any_field, :quoted]
  expect same_heading_at("def f(a, b): c", "def f(a, *, b): c") == [:any_field, :quoted]
  expect same_heading_at("def f(): c", "@d\ndef f(): c") == [:quoted]
  expect same_heading_at("try: a\nexcept E: b", "try: a\nexcept* E: b") == [:quoted]
  expect same_heading_at("if a: b", each("if c: b", "while a: b")) == []
  expect same_heading_at("def f(): c", "def g(): c") == []
}
