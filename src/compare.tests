// Whole comparisons, as a reviewer would read them.
import ./helpers { call, f, g, rows, text_of }

test "code that came or went points to where it would be in the other version" {
  expect rows(f, f + "\nclass A:\n  x = 1") == ["(1) 3-4 inserted class `A`"]
  expect rows("import os\n" + f, f) == ["1 (1) deleted `import os`"]
  expect rows(f + "pass", f + "del x") == ["2 2 replaced `pass` with `del x`"]
}

test "code at the top of a decorated definition would follow its heading" {
  heading = "@d\n@e\ndef f():\n"
  expect rows("{heading}  b", "{heading}  del a\n  b") == ["(3) 4 f: inserted `del a`"]
  expect rows("{heading}  if a: b\n  elif c: d", "{heading}  if c: d")
    == ["4 (3) f: deleted `if a:` and its body, at the head of the chain"]
  expect rows("@d\n{f}", "@d\n@e\n{f}") == ["(1) 2 f: inserted decorator `e`"]
}

test "a function moved intact is reported as a move" {
  expect rows(f + g + call, g + call + f) == ["1 3 moved function `f`, now after `print(a, b, c)`"]
  expect rows(call + g + f, f + call + g) == ["3 1 moved function `f`, now before `print(a, b, c)`"]
  expect rows(f, "class A:\n  {f}")
    == ["(1) 1-2 inserted class `A`", "1 2 A: moved function `f` from the top level to class `A`"]
}

test "control characters in the code don't reach the terminal" {
  expect rows("", "x = '\x1b[2J'") == ["(1) 1 inserted `x = '\\x1b[2J'`"]
}

test "a changed value is shown in its statement" {
  expect rows("if a<b: pass", "if (\n  a <= b\n): pass")
    == ["1 2 changed `<` to `<=` in `if a <= b:`"]
  expect rows("f(1, 2)", "f(3, 4)")
    == ["1 1 changed `1` to `3` in `f(3, 4)`", "1 1 changed `2` to `4` in `f(3, 4)`"]
  expect rows("a.b().c()", "(a\n  .b()\n  .d())") == ["1 3 changed `c` to `d` in `a.b().d()`"]
  expect rows("f'\{a}'", "f'\{a!r}'") == ["1 1 changed `\{a}` to `\{a!r}` in `f'\{a!r}'`"]
  expect rows("def f(): return 1", "def g(): return 1") == ["1 1 renamed function `f` to `g`"]
}

test "an edit is as small as the part that changed" {
  expect rows("x = 1", "x = f(y)") == ["1 1 replaced `1` with `f(y)` in `x = f(y)`"]
  expect rows("f(a)", "f(a, key=b)") == ["(1) 1 inserted argument `key=b` in `f(a, key=b)`"]
  expect rows("\{'a': 1, 'b': 2}", "\{'b': 2}") == ["1 (1) deleted `'a': 1` in `\{'a': 1, 'b': 2}`"]
  expect rows(f, "async {f}") == ["(1) 1 f: inserted `async`"]
  expect rows("if a: b", "if a: b\nelse: c") == ["(1) 2 inserted `c` in the else branch of `if a:`"]
}

test "siblings that change their order or their field have moved" {
  expect rows("import a\nimport b\nimport c", "import b\nimport c\nimport a")
    == ["1 3 moved `import a`, now after `import c`"]
  expect rows("def f(a, b): pass", "def f(a, *, b): pass") == [
    "1 1 f: moved parameter `b` from the parameters of function `f` to the keyword-only parameters of function `f`",
  ]
}

test "an edit among repeated lines is found where it is" {
  expect rows("a()\nx = 0\nb()\nx = 0\nc()", "a()\nb()\nx = 0\nc()") == ["2 (1) deleted `x = 0`"]
}

test "a call that's put around another isn't taken for it" {
  expect rows("x = f(a)", "x = g(f(a))") == ["1 1 replaced `f(a)` with `g(f(a))` in `x = g(f(a))`"]
  expect rows("x = g(f(a))", "x = f(a)") == ["1 1 replaced `g(f(a))` with `f(a)` in `x = f(a)`"]

  long = "[{"item, ".repeat(30)}item]"
  expect rows("x = {long}", "x = sorted({long}, key=len)")[0].ends_with("with `sorted(…, key=len)`")
}

test "a function that was moved and edited is both" {
  expect rows("class A:\n  x\n  def f(a): return a + 1", "class A:\n  x\ndef f(a): return a + 2")
    == [
      "3 3 moved function `f` from class `A` to the top level, now after class `A`",
      "3 3 f: changed `1` to `2` in `return a + 2`",
    ]
}

test "of several copies of a function, the one that moved is the one that's reported" {
  before = "class A:\n  a\n  {f}class B:\n  b\n  {f}class C:\n  c\n  def f(): return"
  after = "class A:\n  a\nclass B:\n  b\n  {f}class C:\n  c\n  {f}"
  expect rows(before, after) == [
    "9 (7) C: deleted function `f`",
    "3 8 C: moved function `f` from class `A` to class `C`, now after `c`",
  ]
}

test "a function is edited, though its old self has a copy elsewhere" {
  expect rows("class A:\n  {f}class B:\n  {f}", "class A:\n  def f(a): pass\nclass B:\n  {f}")
    == ["(2) 2 A.f: inserted parameter `a`"]
}

test "a rename is one entry, however often the name is used" {
  before = "def f(n):\n  s = n\n  s += 1\n\n  return s"
  expect rows(before, "\n" + before.replace("s", "total"))
    == ["2 3 f: renamed `s` to `total` in 3 places (old lines 2-3, 5; new lines 3-4, 6)"]
  expect rows("x = f(1)\n{f}", "x = g(1)\n{g}")
    == ["1 1 renamed function `f` to `g` in 2 places (old lines 1-2; new lines 1-2)"]
}

test "two names that are swapped are two renames" {
  expect rows("a = 1\nb = 2\nf(a)\ng(b)", "b = 1\na = 2\nf(b)\ng(a)") == [
    "1 1 renamed `a` to `b` in 2 places (old lines 1, 3; new lines 1, 3)",
    "2 2 renamed `b` to `a` in 2 places (old lines 2, 4; new lines 2, 4)",
  ]
}

test "a rename says where it left the old name behind" {
  expect rows("a = 1\nf(a)\ng(a)", "b = 1\nf(b)\ng(a)") == [
    "1 1 renamed `a` to `b` in 2 places (old lines 1-2; new lines 1-2), but `a` is still on line 3",
  ]

  // An attribute of that name, or a variable in another function, is something else.
  expect rows("def f(a): x.a = a\ndef g(a): pass", "def f(b): x.a = b\ndef g(a): pass")
    == ["1 1 f: renamed `a` to `b` in 2 places (old line 1; new line 1)"]
}

test "neighbors that came, went or moved together are one entry" {
  four = "a = 1\nb = 2\nc = 3\nd = 4\n"
  expect rows(f, f + four) == ["(1) 2-5 inserted 4 statements (`a = 1` to `d = 4`)"]
  expect rows("f(0, 1, 2, 3, 4)", "f(0)")
    == ["1 (1) deleted 4 items (argument `1` to argument `4`) in `f(0, 1, 2, 3, 4)`"]
  expect rows("del x\npass\n" + four, four + "del x\npass")
    == ["1-2 5-6 moved 2 statements (`del x` to `pass`), now after `d = 4`"]
}

test "a short run, or one of functions, has an entry for each" {
  expect rows("", "a\nb\nif c: d")
    == ["(1) 1 inserted `a`", "(1) 2 inserted `b`", "(1) 3 inserted `if c:` and its body"]
  expect rows(f + g + "a\nb\nc\n", "a\nb\nc\n" + f + g)
    == ["1 4 moved function `f`, now after `c`", "2 5 moved function `g`, now after function `f`"]
}

test "reformatting is counted apart from the edits" {
  before = "a = [1,2]\nb = 1; c = 2\ndef f():\n  x = 'x'\n  y = 'y'\nd = 'é' ;e=1"
  after = "a = [1, 2]\nb = 3; c = 2\ndef f():\n    x = \"x\"\n    y = \"y\"\nd = 'é'\ne=1"
  expect text_of(before, after) == """
    old  new
    2    2    changed `1` to `3` in `b = 3`

    Only the layout or comments changed in 2 statements.

    """
}

test "an item that's reordered hasn't left its list" {
  expect rows("[a, b, c]", "[b, c, a]") == ["1 1 moved `a`, now after `c`"]
}

test "values that are repeated in a table are edited, and don't move across it" {
  expect rows("[0, 0, a, b, c, d, e, 1, 1]", "[1, 1, a, b, c, d, e, 0, 0]")
      .map(row => row.contains("changed"))
    == [true, true, true, true]
}

test "a rename in very many places lists the first and the last" {
  lines = "lines 1, 3, 5, 7, 9, 11, 13, 15, 17, …, 99"
  expect rows("f(a)\n\n".repeat(50), "f(b)\n\n".repeat(50))
    == ["1 1 renamed `a` to `b` in 50 places (old {lines}; new {lines})"]
}

test "a function is renamed, even if no name in it is left" {
  expect rows("def c(c): pass", "def count(count): pass")
    == ["1 1 renamed function `c` to `count` in 2 places (old line 1; new line 1)"]
}

test "a function that moves from one block to another doesn't take its block along" {
  function = "  def clear(): run('cls', shell=True)\n"
  expect rows(
    "if os == 'nt':\n  a\n{function}if os == 'posix':\n  b\n",
    "if os == 'nt':\n  a\nif os == 'posix':\n  b\n{function}",
  ) == ["3 5 moved function `clear` from `if os == 'nt':` to `if os == 'posix':`, now after `b`"]
}

test "an edit beside a repeated item isn't taken for an edit of its copy" {
  expect rows("{f}a\na", "a\n{f}a") == ["1 2 moved function `f`, now after `a`"]
  expect rows("f(0, 0)", "f(1, 0)") == ["1 1 changed `0` to `1` in `f(1, 0)`"]
}

test "a rename on each of very many lines is one entry, though code came above them" {
  lines = List.filled_by(1000, n => "old.add({n}, 'n{n}')\n").join("")
  expect rows(lines, "import a\n".repeat(200) + lines.replace("old", "new")) == [
    "(1) 1-200 inserted 200 statements (`import a` to `import a`)",
    "1 201 renamed `old` to `new` in 1000 places (old lines 1-1000; new lines 201-1200)",
  ]
}

test "what's added to a very long expression is quoted" {
  long = "[{"item, ".repeat(400)}item]"
  expect rows("x = {long}", "x = {long} + extra")[0].ends_with(" with `… + extra`")
}

test "a module's new name is one entry, however it's imported" {
  before = "from old import a\nimport old\ndef f():\n  from old import b"
  expect rows(before, before.replace("old", "new"))
    == ["1 1 renamed `old` to `new` in 3 places (old lines 1-2, 4; new lines 1-2, 4)"]
}

test "a variable that's renamed in all but one place names the line that was missed" {
  before = "def total(lines):\n    s = 0\n    for line in lines:\n        s += line\n    return s\n"
  after = "def total(lines):\n    amount = 0\n    for line in lines:\n        amount += line\n    return s\n"
  expect text_of(before, after) == """
    old  new
    2    2    total: renamed `s` to `amount` in 2 places (old lines 2, 4; new lines 2, 4), but `s` is still on line 5

    """
}

test "a method that moves to another class is one move" {
  before = "class A:\n    x = 1\n    def run(self):\n        return self.x\n\nclass B:\n    y = 2\n"
  after = "class A:\n    x = 1\n\nclass B:\n    y = 2\n    def run(self):\n        return self.x\n"
  expect text_of(before, after) == """
    old  new
    3-4  6-7  B: moved function `run` from class `A` to class `B`, now after `y = 2`

    """
}

test "four statements that are inserted between two others are one row" {
  before = "import os\nstart()\n"
  after = "import os\na = 1\nb = 2\nc = 3\nd = 4\nstart()\n"
  expect text_of(before, after) == """
    old  new
    (1)  2-5  inserted 4 statements (`a = 1` to `d = 4`)

    """
}
