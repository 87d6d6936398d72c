// Whole comparisons, as a reviewer would read them.

const f = "def f(): pass\n"
const g = "def g(): pass\n"
const call = "print(a, b, c)\n"

// Returns the table's rows, with single spaces between their cells.
fn rows(before: Str, after: Str) -> List<Text> {
  text = summarize(Syntax.parse(before), Syntax.parse(after)).text
  text.lines()[1..].filter(line => not line.is_empty()).map(line => line.words().list().join(" "))
}

test "code that came or went points to where it would be in the other version" {
  expect rows(f, f + "\nclass A:\n  x = 1") == ["(1) 3-4 inserted class `A`"]
  expect rows("import os\n" + f, f) == ["1 (1) deleted `import os`"]
  expect rows(f + "pass", f + "del x") == ["2 2 replaced `pass` with `del x`"]
}

test "a function moved intact is reported as a move" {
  expect rows(f + g + call, g + call + f) == ["1 3 moved function `f`, now after `print(a, b, c)`"]
  expect rows(call + g + f, f + call + g) == ["3 1 moved function `f`, now before `print(a, b, c)`"]
  expect rows(f, "class A:\n  {f}")
    == ["(1) 1-2 inserted class `A`", "1 2 A: moved function `f` from the top level to class `A`"]
}

test "a block that's put around statements, or taken away, doesn't edit them" {
  block = "  {call}  print(d, e, f)\n"
  flat = "{call}print(d, e, f)\n"
  expect rows(flat, "with lock:\n{block}") == ["1-2 1-3 inserted `with lock:` around 2 statements"]
  expect rows("if x:\n  {call}", call) == ["1-2 1 deleted `if x:` from around `print(a, b, c)`"]
  expect rows("if x:\n{block}", "while y:\n{block}")
    == ["1-3 1-3 replaced `if x:` with `while y:`, keeping 2 statements"]
}

test "control characters in the code don't reach the terminal" {
  expect rows("", "x = '\x1b[2J'") == ["(1) 1 inserted `x = '\\x1b[2J'`"]
}
