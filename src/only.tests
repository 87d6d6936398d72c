// Which rows `--only` lists, above all for changes that cross the edge of its part.
import ./helpers { folder_rows, folder_summary }
import ./programs { FileName, Pieces, files_of, folder_drafts }
import ./reader { placed_rows }

const clean = "def clean(text):\n    return text.strip()[:80]\n"

test "a function that entered or left the part is a move, and other edits outside aren't listed" {
  before: List<(Text, Text)> = [("a.py", "A = 1\n{clean}"), ("b.py", "B = 1\n")]
  after: List<(Text, Text)> = [("a.py", "A = 2\n"), ("b.py", "B = 2\n{clean}")]
  move = "a.py:2-3 2-3 moved function `clean` from a.py"
  expect folder_rows(before, after, ["a.py"])
    == ["=== a.py", "1 1 changed `1` to `2` in `A = 2`", "=== b.py", move]
  expect folder_rows(before, after, ["b.py"])
    == ["=== b.py", "1 1 changed `1` to `2` in `B = 2`", move]
}

test "the edits and the reformatting in a function that crossed are the part's" {
  expect folder_rows(
    [("a.py", "def f():\n  x=1\n  return 2"), ("b.py", "B=1"), ("c.py", "C=1")],
    [("a.py", ""), ("b.py", "def f():\n  x = 1\n  g()\n  return 3\nB = 1"), ("c.py", "C = 1")],
    ["a.py"],
  )
    == [
      "=== b.py",
      "a.py:1-3 1-4 moved function `f` from a.py",
      "a.py:(2) 3 f: inserted `g()`",
      "a.py:3 4 f: changed `2` to `3` in `return 3`",
      "Only the layout or comments changed in 1 statement.",
    ]
}

test "a file that entered or left the part has moved, with its edits" {
  expect folder_rows(
    [("a/x.py", "{clean}A = 1"), ("c/gone.py", ""), ("c/y.py", "Y")],
    [("b/x.py", "{clean}A = 2"), ("c/new.py", ""), ("c/z.py", "Y")],
    [each("a", "b")],
  ) == ["=== b/x.py (moved from a/x.py)", "3 3 changed `1` to `2` in `A = 2`"]
}

test "a file that came or went outside has a section only for code that came from the part" {
  before: List<(Text, Text)> = [("a.py", "A\n{clean}")]
  after: List<(Text, Text)> = [("a.py", "A"), ("b.py", "B\n{clean}")]
  expect folder_rows(before, after, ["a.py"])
    == ["=== b.py (added)", "a.py:2-3 2-3 moved function `clean` from a.py"]
  expect folder_rows(after, before, ["a.py"])
    == ["=== a.py", "b.py:2-3 2-3 moved function `clean` from b.py"]
}

test "a class that entered the part isn't taken for intact when a method stayed behind" {
  expect folder_rows(
    [("a.py", "class K:\n  x\n  def f(): pass"), ("b.py", "")],
    [("a.py", "def f(): pass\nA"), ("b.py", "class K:\n  x")],
    ["b.py"],
  )
    == [
      "=== a.py",
      "3 1 moved function `f` from class `K` to the top level, now before `A`",
      "=== b.py",
      "a.py:1-3 1-2 moved class `K` from a.py",
    ]
}

test "a function that left for a file that can't be parsed is deleted, and that file isn't named" {
  summary = folder_summary([("a.py", clean)], [("a.py", ""), ("b.py", "{clean}(")], ["a.py"])
  expect summary.text == "=== a.py\nold  new\n1-2  (1)  deleted function `clean`\n"
  expect summary.troubles == []
}

// `load` is renamed where util.py defines it and where three files use it, but not in stale.py.
fn rename_rows(only: [Text]) -> List<Text> {
  users: List<(Text, Text)> = [
    ("other.py", "load()"),
    ("pkg/a.py", "load()"),
    ("pkg/b.py", "load()"),
    ("util.py", "def load(): pass"),
  ]

  stale: List<(Text, Text)> = [("stale.py", "from util import load")]
  renamed = users.map(((path, source)) => (path, source.replace("load", "read")))
  folder_rows(users + stale, renamed + stale, only)
}

test "a rename is one entry where it's defined, and is also in just the part's files" {
  start = "1 1 renamed function `load` to `read`"
  places = "; also in pkg/a.py (old line 1; new line 1); also in pkg/b.py (old line 1; new line 1)"
  end = "; but `load` is still imported on stale.py:1"
  expect rename_rows(["pkg"]) == ["=== util.py", start + places + end]
  expect rename_rows(["util.py"]) == ["=== util.py", start + end]
  expect rename_rows(["stale.py"]) == ["No edits."]
}

test "a function that left the part is listed with its edit, and its new file's own edit isn't" {
  expect folder_summary(
    [
      ("pkg/a.py", "A = 1\ndef clean(text):\n    return text.strip()[:80]\n"),
      ("lib/b.py", "B = 2\n"),
    ],
    [
      ("pkg/a.py", "A = 1\n"),
      ("lib/b.py", "B = 3\ndef clean(text):\n    return text.strip()[:79]\n"),
    ],
    ["pkg"],
  ).text == """
    === lib/b.py
    old           new
    pkg/a.py:2-3  2-3  moved function `clean` from pkg/a.py
    pkg/a.py:3    3    clean: changed `80` to `79` in `return text.strip()[:79]`

    """
}

test "a part that takes in every file gives the same answer as none" (
  pieces: Pieces,
  is_renamed: Bool,
  is_broken: Bool,
) {
  (before, after) = folder_drafts(pieces, is_renamed)
  old_files = files_of(before)
  var new_files = files_of(after)
  if is_broken { new_files.push(("t.py", "(")) }
  whole = folder_summary(old_files, new_files)
  expect folder_summary(old_files, new_files, ["."]) == whole
  expect folder_summary(old_files, new_files, (new_files + old_files).map(file => file.0)) == whole
}

test "a part has the whole account's rows about it, in their order, and nothing new" (
  pieces: Pieces,
  is_renamed: Bool,
  first: FileName,
  second: FileName,
) {
  (before, after) = folder_drafts(pieces, is_renamed)
  only: List<Text> = ["{first.name}.py", "{second.name}.py"]
  summary = folder_summary(files_of(before), files_of(after), only)
  changed = only.filter(path => before.get(path) != after.get(path))
  expect summary.has_edits == not changed.is_empty()
  expect changed.all(path => summary.text.contains(path))
  if changed.is_empty() { expect summary.text == "No edits.\n" }

  listed = placed_rows(folder_rows(files_of(before), files_of(after), only))
  var found = 0
  for (heading, row) in placed_rows(folder_rows(files_of(before), files_of(after))) {
    if listed.get(found) == (heading, row) {
      found += 1
    } else {
      is_other_file = row[1..].starts_with(".py (")
      expect not only.any(path => row.contains(path))
      expect is_other_file or not only.any(path => heading.contains(path))
    }
  }

  expect found == listed.size
}
