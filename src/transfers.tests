import ./helpers { folder_rows, folder_summary }
import ./programs { Lines, Script, drafts, program }

const parse = "def parse(line):\n    return line.split(',')\n"

test "an intact function's move is one entry, where it arrived" {
  expect folder_summary(
    [("é.py", "A = 1\n{parse}"), ("text.py", "B = 1\n")],
    [("é.py", "A = 1\n"), ("text.py", "{parse}B = 2\n")],
  ).text == """
    === text.py
    old       new
    é.py:2-3  1-2  moved function `parse` from é.py
    1         3    changed `1` to `2` in `B = 2`

    """
}

test "a class can move from a deleted file to an added one" {
  expect folder_rows(
    [("a.py", "class K: x=1\n{parse}")],
    [("b.py", "class K: x = 1\n"), ("c.py", parse)],
  )
    == [
      "=== a.py (deleted)",
      "=== b.py (added)",
      "a.py:1 1 moved class `K` from a.py",
      "=== c.py (added)",
      "a.py:2-3 1-2 moved function `parse` from a.py",
      "Only the layout or comments changed in 1 statement.",
    ]
}

test "a copy isn't a move, and nor is a move into a class" {
  expect folder_rows([("a.py", "{parse}A")], [("a.py", "A\n{parse}"), ("b.py", parse)]) == [
    "=== a.py",
    "1-2 2-3 moved function `parse`, now after `A`",
    "=== b.py (added)",
    "(1) 1-2 inserted function `parse`",
  ]
  expect folder_rows(
    [("a.py", "def f(): pass"), ("b.py", "class K:\n  x")],
    [("a.py", ""), ("b.py", "class K:\n  x\n  def f(): pass")],
  ) == ["=== a.py", "1 (1) deleted function `f`", "=== b.py", "(2) 3 K: inserted function `f`"]
}

test "an intact function isn't taken for what's now in its place" {
  name = each("parse", "split")
  expect folder_rows(
    [("a.py", parse), ("b.py", "")],
    [("a.py", "def {name}(line):\n    return line.split(';')\n"), ("b.py", parse)],
  )
    == [
      "=== a.py",
      "(1) 1-2 inserted function `{name}`",
      "=== b.py",
      "a.py:1-2 1-2 moved function `parse` from a.py",
    ]
}

test "copies are paired in path order, and one that kept its place stays" {
  others = "def f(): pass\ndef g(): pass\n"
  expect folder_rows(
    [("b.py", "{parse}A\nB\n{parse}"), ("c.py", ""), ("d.py", ""), ("z.py", others + parse)],
    [("a.py", others), ("b.py", "A\nB\n{parse}"), ("c.py", parse), ("d.py", parse)],
  )
    == [
      "=== a.py (moved from z.py)",
      "=== c.py",
      "b.py:1-2 1-2 moved function `parse` from b.py",
      "=== d.py",
      "z.py:3-4 1-2 moved function `parse` from z.py",
    ]
}

test "a function that moved intact to another file is a move, whatever else changed" (
  source: Script,
  target: Script,
  body: Lines,
) {
  (old_a, new_a) = drafts(source)
  (old_b, new_b) = drafts(target)
  function = "def z():\n{program(body, margin: 1)}"
  last = function.lines().size
  rows = folder_rows(
    [("a.py", function + old_a), ("b.py", old_b)],
    [("a.py", new_a), ("b.py", function + new_b)],
  )
  expect rows.filter(row => row.contains("moved function `z`") or row.contains(" z: "))
    == ["a.py:1-{last} 1-{last} moved function `z` from a.py"]
}
