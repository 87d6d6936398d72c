// These tests call the real Python.

fn nodes_of(source: [u8]) -> List<Node> { Syntax.parse(source).nodes() }

fn rows_of(source: [u8]) -> List<Row> { nodes_of(source).map(node => node.row) }

test "a tree is listed in preorder" {
  expect rows_of("x = a + 1") == [
    Row { depth: 0, field: "", kind: "Module", value: "" },
    Row { depth: 1, field: "body", kind: "Assign", value: "" },
    Row { depth: 2, field: "targets", kind: "Name", value: "x" },
    Row { depth: 2, field: "value", kind: "BinOp", value: "+" },
    Row { depth: 3, field: "left", kind: "Name", value: "a" },
    Row { depth: 3, field: "right", kind: "Constant", value: "1" },
  ]
}

test "a definition's lines include its decorators" {
  function = nodes_of("\n@cached\ndef f():\n  pass\n")[1]
  expect function.category == :definition
  expect function.lines == Lines { first: 2, last: 4 } and function.name_line == 3
}

test "layout, comments and spelling aren't in the tree" {
  (before, after) = each(
    ("", "# nothing\n\n"),
    ("f(a,b)", "f(\n  a,  # first\n  (b),\n)\r\n"),
    ("a = 1; b = 2", "a = 1\nb = \\\n  2"),
    ("x = 'ab', 16", "x = (u\"a\" \"b\", 0x10)"),
    ("if a: b\nelse:\n  if c: d", "if a:\n\tb\nelif c:\n\td"),
    ("def f():\n  '''A.\n\n  B. \n    C.\n  '''", "def f():\n    ''' A.\n\n    B.\n      C.'''"),
  )

  expect rows_of(before) == rows_of(after)
}

test "every difference in meaning is in the tree" {
  (before, after) = each(
    ("1", "1.0"),
    ("1", "True"),
    ("'a'", "b'a'"),
    ("'\\ud800'", "'\\ud801'"),
    ("x = '''a\n  b'''", "x = '''a\n    b'''"),
    ("'''a\nb\n  c'''", "'''a\nb\nc'''"),
    ("if a:\n  b\n  c", "if a:\n  b\nc"),
    ("if a:\n  b\n  c", "if a:\n  b\nelse:\n  c"),
    ("a is not b", "a is (not b)"),
    ("a < b < c", "a < b <= c"),
    ("a[b:]", "a[:b]"),
    ("\{**a}", "\{None: a}"),
    ("def f(a, b): pass", "def f(a, /, b): pass"),
    ("def f(*, a=1, b): pass", "def f(*, a, b=1): pass"),
    ("def f(*a): pass", "def f(**a): pass"),
    ("def f(): pass", "async def f(): pass"),
    ("[a for a in b]", "[a async for a in b]"),
    ("f(**a)", "f(*a)"),
    ("f'\{a}'", "f'\{a!r}'"),
    ("a: int", "(a): int"),
    ("from . import a", "from .. import a"),
    ("import a as b", "import a as c"),
    ("global a, b", "global a, c"),
    ("try: a\nexcept E as e: b", "try: a\nexcept E: b"),
    ("try: a\nexcept E: b", "try: a\nexcept* E: b"),
    ("match a:\n  case P(x=1): b", "match a:\n  case P(y=1): b"),
    ("match a:\n  case None: b", "match a:\n  case True: b"),
  )

  expect rows_of(before) != rows_of(after)
}

test "a file is read in the encoding that it declares" {
  expect rows_of(concat(["# coding: latin-1\n'", [0xe9], "'"])) == rows_of("\u{feff}'é'")
}

test "an integer that's too long to print in decimal has a value" {
  expect rows_of("0x{"f".repeat(5000)}")[2].value.size == 5002
}

test "what Python can't parse is refused" {
  expect Syntax.parse("a = 1\nb = (") fails InvalidSource { line: 2, .. }
  expect Syntax.parse("a\0") fails InvalidSource { .. }
  expect Syntax.parse(concat(["'", [0xe9], "'"])) fails InvalidSource { .. }
  expect Syntax.parse("# coding: runes\n") fails InvalidSource { .. }
  expect Syntax.parse("a{" + a".repeat(100_000)}") fails InvalidSource { .. }
  expect Syntax.parse("{"-".repeat(100_000)}a") fails InvalidSource { .. }
}

// Returns the code of the last node of this kind.
fn code_of(source: Str, kind: Str) -> Text {
  parsed = Syntax.parse(source)
  node = parsed.nodes().find_last_where(node => node.row.kind == kind) else panic("no {kind}")
  parsed.code(node)
}

test "code is quoted on one line, in a standard layout" {
  expect code_of("f(\n  a,  # first\n  \"b\",\n)", "Expr") == "f(a, 'b')"
  expect code_of("@d\nasync def f(a):\n  '''Text.'''", "FunctionDef") == "async def f(a):"
  expect code_of("try: a\nexcept E: b\nfinally: c", "Try") == "try:"
  expect code_of("if a: b\nelif c: d", "If") == "elif c:"
  expect code_of("def f(a: int = 1): pass", "Parameter") == "a: int=1"
  expect code_of("\{1: 2, **a}", "DictItem") == "**a"
  expect code_of("global a", "Leaf") == "a"
}

test "code that Python can't print is quoted from the file" {
  expect code_of("x = (a\n{" + a".repeat(900)})", "Assign").starts_with("x = (a + a + a")
  expect code_of("x = 0x{"f".repeat(5000)}", "Assign").starts_with("x = 0xfff")
}

test "bytes in a comment needn't be valid text, as Python doesn't mind them" {
  expect rows_of(concat([each("", "\n\n"), "a  # ", [0xe9], "\n"])) == rows_of("a")
}
