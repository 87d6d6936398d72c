// What a reviewer reads when code moves within one file.
import ./helpers { call, f, g, rows, text_of }
import ./programs { Lines, pick_statement, program, with_code }
import ./reader { Row }

test "a function moved intact is reported as a move" {
  expect rows(f + g + call, g + call + f) == ["1 3 moved function `f`, now after `print(a, b, c)`"]
  expect rows(call + g + f, f + call + g) == ["3 1 moved function `f`, now before `print(a, b, c)`"]
  expect rows(f, "class A:\n  {f}")
    == ["(1) 1-2 inserted class `A`", "1 2 A: moved function `f` from the top level to class `A`"]
}

test "a method that moves to another class is one move" {
  before = "class A:\n    x = 1\n    def run(self):\n        return self.x\n\nclass B:\n    y = 2\n"
  after = "class A:\n    x = 1\n\nclass B:\n    y = 2\n    def run(self):\n        return self.x\n"
  expect text_of(before, after) == """
    old  new
    3-4  6-7  B: moved function `run` from class `A` to class `B`, now after `y = 2`

    """
}

test "a function that was moved and edited is both" {
  expect rows("class A:\n  x\n  def f(a): return a + 1", "class A:\n  x\ndef f(a): return a + 2")
    == [
      "3 3 moved function `f` from class `A` to the top level, now after class `A`",
      "3 3 f: changed `1` to `2` in `return a + 2`",
    ]
}

test "of several copies of a function, the one that moved is the one that's reported" {
  before = "class A:\n  a\n  {f}class B:\n  b\n  {f}class C:\n  c\n  def f(): return"
  after = "class A:\n  a\nclass B:\n  b\n  {f}class C:\n  c\n  {f}"
  expect rows(before, after) == [
    "9 (7) C: deleted function `f`",
    "3 8 C: moved function `f` from class `A` to class `C`, now after `c`",
  ]
}

test "a function is edited, though its old self has a copy elsewhere" {
  expect rows("class A:\n  {f}class B:\n  {f}", "class A:\n  def f(a): pass\nclass B:\n  {f}")
    == ["(2) 2 A.f: inserted parameter `a`"]
}

test "a function that moves from one block to another doesn't take its block along" {
  function = "  def clear(): run('cls', shell=True)\n"
  expect rows(
    "if os == 'nt':\n  a\n{function}if os == 'posix':\n  b\n",
    "if os == 'nt':\n  a\nif os == 'posix':\n  b\n{function}",
  ) == ["3 5 moved function `clear` from `if os == 'nt':` to `if os == 'posix':`, now after `b`"]
}

test "a function that moves intact from any block to any other is one move" (
  generated: Lines,
  from: u8,
  to: u8,
  body: Lines,
) {
  // No two blocks are the same, or it could as well be a block that moved.
  var lines = List<Text>()
  for at, line in program(generated).lines() { lines.push(line.replace("pass", "del p{at}")) }
  views = lines.map(line => line[..])
  function = "def z():\n{program(body, depth: 1)}"
  before = with_code(views, pick_statement(views, from), function)
  after = with_code(views, pick_statement(views, to), function)

  // If it only passes another function or a class, either could be the one that moved.
  listed = rows(before, after).map(text => Row(text))
  expect listed.size == Int(before != after)
  expect listed.all(row => {
    row.sentence.starts_with("moved function") or row.sentence.starts_with("moved class")
  })
}

test "siblings that change their order or their field have moved" {
  expect rows("import a\nimport b\nimport c", "import b\nimport c\nimport a")
    == ["1 3 moved `import a`, now after `import c`"]
  expect rows("def f(a, b): pass", "def f(a, *, b): pass") == [
    "1 1 f: moved parameter `b` from the parameters of function `f` to the keyword-only parameters of function `f`",
  ]
}

test "an item that's reordered hasn't left its list" {
  expect rows("[a, b, c]", "[b, c, a]") == ["1 1 moved `a`, now after `c`"]
}

test "values that are repeated in a table are edited, and don't move across it" {
  expect rows("[0, 0, a, b, c, d, e, 1, 1]", "[1, 1, a, b, c, d, e, 0, 0]")
      .map(row => row.contains("changed"))
    == [true, true, true, true]
}
