// What a reviewer reads when code in one file is inserted, deleted, changed or reformatted. Blocks,
// chains, moves and renames have their own files of tests.
import ./helpers { f, g, rows, text_of }

test "code that came or went points to where it would be in the other version" {
  expect rows(f, f + "\nclass A:\n  x = 1") == ["(1) 3-4 inserted class `A`"]
  expect rows("import os\n" + f, f) == ["1 (1) deleted `import os`"]
  expect rows(f + "pass", f + "del x") == ["2 2 replaced `pass` with `del x`"]
}

test "code at the top of a decorated definition would follow its heading" {
  heading = "@d\n@e\ndef f():\n"
  expect rows("{heading}  b", "{heading}  del a\n  b") == ["(3) 4 f: inserted `del a`"]
  expect rows("{heading}  if a: b\n  elif c: d", "{heading}  if c: d")
    == ["4 (3) f: deleted `if a:` and its body, at the head of the chain"]
  expect rows("@d\n{f}", "@d\n@e\n{f}") == ["(1) 2 f: inserted decorator `e`"]
}

test "control characters in the code don't reach the terminal" {
  expect rows("", "x = '\x1b[2J'") == ["(1) 1 inserted `x = '\\x1b[2J'`"]
}

test "a changed value is shown in its statement" {
  expect rows("if a<b: pass", "if (\n  a <= b\n): pass")
    == ["1 2 changed `<` to `<=` in `if a <= b:`"]
  expect rows("f(1, 2)", "f(3, 4)")
    == ["1 1 changed `1` to `3` in `f(3, 4)`", "1 1 changed `2` to `4` in `f(3, 4)`"]
  expect rows("a.b().c()", "(a\n  .b()\n  .d())") == ["1 3 changed `c` to `d` in `a.b().d()`"]
  expect rows("f'\{a}'", "f'\{a!r}'") == ["1 1 changed `\{a}` to `\{a!r}` in `f'\{a!r}'`"]
  expect rows("def f(): return 1", "def g(): return 1") == ["1 1 renamed function `f` to `g`"]
}

test "an edit is as small as the part that changed" {
  expect rows("x = 1", "x = f(y)") == ["1 1 replaced `1` with `f(y)` in `x = f(y)`"]
  expect rows("f(a)", "f(a, key=b)") == ["(1) 1 inserted argument `key=b` in `f(a, key=b)`"]
  expect rows("\{'a': 1, 'b': 2}", "\{'b': 2}") == ["1 (1) deleted `'a': 1` in `\{'a': 1, 'b': 2}`"]
  expect rows(f, "async {f}") == ["(1) 1 f: inserted `async`"]
  expect rows("if a: b", "if a: b\nelse: c") == ["(1) 2 inserted `c` in the else branch of `if a:`"]
}

test "an edit among repeated lines is found where it is" {
  expect rows("a()\nx = 0\nb()\nx = 0\nc()", "a()\nb()\nx = 0\nc()") == ["2 (1) deleted `x = 0`"]
}

test "a call that's put around another isn't taken for it" {
  expect rows("x = f(a)", "x = g(f(a))") == ["1 1 replaced `f(a)` with `g(f(a))` in `x = g(f(a))`"]
  expect rows("x = g(f(a))", "x = f(a)") == ["1 1 replaced `g(f(a))` with `f(a)` in `x = f(a)`"]

  long = "[{"item, ".repeat(30)}item]"
  expect rows("x = {long}", "x = sorted({long}, key=len)")[0].ends_with("with `sorted(…, key=len)`")
}

test "neighbors that came, went or moved together are one entry" {
  four = "a = 1\nb = 2\nc = 3\nd = 4\n"
  expect rows(f, f + four) == ["(1) 2-5 inserted 4 statements (`a = 1` to `d = 4`)"]
  expect rows("f(0, 1, 2, 3, 4)", "f(0)")
    == ["1 (1) deleted 4 items (argument `1` to argument `4`) in `f(0, 1, 2, 3, 4)`"]
  expect rows("del x\npass\n" + four, four + "del x\npass")
    == ["1-2 5-6 moved 2 statements (`del x` to `pass`), now after `d = 4`"]
}

test "fewer than four inserted neighbors, or functions that moved together, have an entry each" {
  expect rows("", "a\nb\nif c: d")
    == ["(1) 1 inserted `a`", "(1) 2 inserted `b`", "(1) 3 inserted `if c:` and its body"]
  expect rows(f + g + "a\nb\nc\n", "a\nb\nc\n" + f + g)
    == ["1 4 moved function `f`, now after `c`", "2 5 moved function `g`, now after function `f`"]
}

test "reformatting is counted apart from the edits" {
  before = "a = [1,2]\nb = 1; c = 2\ndef f():\n  x = 'x'\n  y = 'y'\nd = 'é' ;e=1"
  after = "a = [1, 2]\nb = 3; c = 2\ndef f():\n    x = \"x\"\n    y = \"y\"\nd = 'é'\ne=1"
  expect text_of(before, after) == """
    old  new
    2    2    changed `1` to `3` in `b = 3`

    Only the layout or comments changed in 2 statements.

    """
}

test "an edit beside a repeated item isn't taken for an edit of its copy" {
  expect rows("{f}a\na", "a\n{f}a") == ["1 2 moved function `f`, now after `a`"]
  expect rows("f(0, 0)", "f(1, 0)") == ["1 1 changed `0` to `1` in `f(1, 0)`"]
}

test "what's added to a very long expression is quoted" {
  long = "[{"item, ".repeat(400)}item]"
  expect rows("x = {long}", "x = {long} + extra")[0].ends_with(" with `… + extra`")
}

test "four statements that are inserted between two others are one row" {
  before = "import os\nstart()\n"
  after = "import os\na = 1\nb = 2\nc = 3\nd = 4\nstart()\n"
  expect text_of(before, after) == """
    old  new
    (1)  2-5  inserted 4 statements (`a = 1` to `d = 4`)

    """
}
