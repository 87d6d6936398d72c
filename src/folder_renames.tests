// Renames that span the files of a folder.
import ./helpers { folder_rows, folder_summary }

// The paths are a.py, b.py and so on, and the new version has `new` for each `old`.
fn renamed(sources: [Text]) -> List<Text> {
  before = List.filled_by(sources.size, at => ("{Char(u8(97 + at))}.py", sources[at]))
  folder_rows(before, before.map(((path, source)) => (path, source.replace("old", "new"))))
}

test "a variable's rename takes in other files, and a parameter's doesn't" {
  expect folder_summary(
    [
      ("config.py", "LIMIT = 5\n\ndef show(s):\n    print(s)\n"),
      (
        "app.py",
        "import config\n\ndef head(s):\n    return s[:config.LIMIT]\n\nassert config.LIMIT > 0\n",
      ),
    ],
    [
      ("config.py", "MAX_ROWS = 5\n\ndef show(row):\n    print(row)\n"),
      (
        "app.py",
        "import config\n\ndef head(row):\n    return row[:config.MAX_ROWS]\n\nassert config.MAX_ROWS > 0\n",
      ),
    ],
  ).text == """
    === app.py
    old  new
    3    3    head: renamed `s` to `row` in 2 places (old lines 3-4; new lines 3-4)

    === config.py
    old  new
    1    1    renamed `LIMIT` to `MAX_ROWS`; also in app.py (old lines 4, 6; new lines 4, 6)
    3    3    show: renamed `s` to `row` in 2 places (old lines 3-4; new lines 3-4)

    """
}

test "a rename is listed in the first file that defines the name" {
  expect renamed(["f(old)", "class K:\n  def old(): pass\n  x = old", "\ndef old(): pass"]) == [
    "=== b.py",
    "2 2 K: renamed function `old` to `new` in 2 places (old lines 2-3; new lines 2-3); also in a.py (old line 1; new line 1); also in c.py (old line 2; new line 2)",
  ]
}

test "a top-level variable is defined by an assignment outside any function or class" {
  defining = each(
    "old = 1",
    "x = old = 1",
    "old: int",
    "x, [*old] = y",
    "if x:\n  old = 1",
    "class old: pass",
  )
  expect renamed(["f(old)", defining]).filter(row => row.starts_with("===")) == ["=== b.py"]
}

test "a changed name that no file defines at its top level has an entry in each file" {
  using = each(
    "x = old",
    "x.old = 1",
    "x[old] = 1",
    "old += 1",
    "del old",
    "import old",
    "for old in x: pass",
    "def f():\n  old = 1",
    "class K:\n  old = 1",
  )

  expect renamed(["f(old)", using]).filter(row => row.starts_with("==="))
    == ["=== a.py", "=== b.py"]
}

test "a variable that changed in just one place is changed, as it is for two files" {
  expect renamed(["old = 1"]) == ["=== a.py", "1 1 changed `old` to `new` in `new = 1`"]
}

test "a rename in several files says where its own still has the old name" {
  expect folder_rows(
    [("a.py", "x = 1\nf(x)"), ("b.py", "g(x)")],
    [("a.py", "y = 1\nf(x)"), ("b.py", "g(y)")],
  )
    == [
      "=== a.py",
      "1 1 renamed `x` to `y`, but `x` is still on line 2; also in b.py (old line 1; new line 1)",
    ]
}

test "a rename follows a function to its new file" {
  expect folder_rows(
    [("a.py", "x = 1\ndef f(): return x"), ("b.py", "")],
    [("a.py", "y = 1"), ("b.py", "def f(): return y")],
  )
    == [
      "=== a.py",
      "1 1 renamed `x` to `y`; also in b.py (old line a.py:2; new line 1)",
      "=== b.py",
      "a.py:2 1 moved function `f` from a.py",
    ]
}

test "a rename's old name is only looked for in its own file" {
  expect folder_rows(
    [("a.py", "f(x)\ng(x)"), ("b.py", "h(x, 1)")],
    [("a.py", "f(y)\ng(y)"), ("b.py", "h(x, 2)")],
  )
    == [
      "=== a.py",
      "1 1 renamed `x` to `y` in 2 places (old lines 1-2; new lines 1-2)",
      "=== b.py",
      "1 1 changed `1` to `2` in `h(x, 2)`",
    ]
}
