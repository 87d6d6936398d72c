// Whole comparisons of folders, as a reviewer would read them.
import system
import ./helpers { folder_rows, folder_summary }
import ./programs { Pieces, files_of, folder_drafts }
import ./reader { Row, quotes_its_lines }

test "each file with entries has a section, and reformatting is counted once" {
  summary = folder_summary(
    [
      ("lib/calc.py", "def total(a, b):\n    return a + b\n"),
      ("app.py", "TIMEOUT = 30\nNAME = 'x'\n"),
      ("lib/style.py", "SIZES = [1,2]\n"),
      ("legacy.py", "print 'hi'\n"),
    ],
    [
      ("app.py", "TIMEOUT = 60\nNAME = \"x\"\n"),
      ("lib/calc.py", "def total(a, b):\n    return a - b\n"),
      ("lib/style.py", "SIZES = [\n    1,\n    2,\n]\n"),
      ("legacy.py", "print 'hi'\n"),
    ],
  )

  expect summary.has_edits and summary.troubles == []
  expect summary.text == """
    === app.py
    old  new
    1    1    changed `30` to `60` in `TIMEOUT = 60`

    === lib/calc.py
    old  new
    2    2    total: changed `+` to `-` in `return a - b`

    Only the layout or comments changed in 2 statements.

    """
}

test "a file that came or went has a heading, even if it's empty" {
  summary = folder_summary(
    [("keep.py", "A = 1\n"), ("gone.py", "LIMIT = 5\n"), ("was/__init__.py", "")],
    [
      ("keep.py", "A = 1\n"),
      ("pkg/__init__.py", ""),
      ("pkg/extra.py", "import os\n\ndef cwd():\n    return os.getcwd()\n"),
    ],
  )

  expect summary.text == """
    === gone.py (deleted)
    old  new
    1    (1)  deleted `LIMIT = 5`

    === pkg/__init__.py (added)

    === pkg/extra.py (added)
    old  new
    (1)  1    inserted `import os`
    (1)  3-4  inserted function `cwd`

    === was/__init__.py (deleted)

    """

  expect folder_summary([], [("a.py", "")])
    == Summary { text: "=== a.py (added)\n", has_edits: true, troubles: [] }
  expect folder_summary([], []) == Summary { text: "No edits.\n", has_edits: false, troubles: [] }
}

test "sections are in byte order, and a path can't add a line" {
  not_utf8 = system.decode_file_name([0x80])
  paths: List<Text> = ["é.py", "{not_utf8}.py", "a/b.py", "a_.py", "a.py", "a\nb.py", "Z.py"]
  expect folder_rows([], paths.map(path => (path, Text(""))))
    == ["Z", "a�b", "a", "a/b", "a_", "�", "é"].map(name => "=== {name}.py (added)")
}

test "a pair with trouble is left out, and there's then no telling that there are no edits" {
  summary = folder_summary(
    [("a.py", "x = (\n"), ("b.py", "y = [1,2]"), ("c.py", "z")],
    [("a.py", "\nx = [\n"), ("b.py", "y = [1, 2]"), ("c.py", "(")],
  )

  expect summary.text == "Only the layout or comments changed in 1 statement.\n"
  expect summary.troubles == [
    "old/a.py:1: '(' was never closed",
    "new/a.py:2: '[' was never closed",
    "new/c.py:1: '(' was never closed",
  ]
  expect folder_summary([], [("a.py", "(")]).text == ""
}

test "just the files that came, went or changed are named" (pieces: Pieces, is_renamed: Bool) {
  (before, after) = folder_drafts(pieces, is_renamed)
  summary = folder_summary(files_of(before), files_of(after))
  expect summary.has_edits == (before != after)
  for path in before.keys() + after.keys() {
    expect summary.text.contains(path) == (before.get(path) != after.get(path))
    if before.has(path) != after.has(path) {
      expect summary.text.lines().count(line => line.starts_with("===") and line.contains(path))
        == 1
    }
  }
}

test "what a row quotes is in the files that it gives" (pieces: Pieces, is_renamed: Bool) {
  (before, after) = folder_drafts(pieces, is_renamed)
  var old_path = "", new_path = ""
  for text in folder_rows(files_of(before), files_of(after)) {
    if text.strip_prefix("=== ") is some(heading) {
      new_path = heading.cut(' ').0
      old_path = heading.cut_text("(moved from ").1?.trim_suffix(")") else new_path
    } else if not text.starts_with("No edits") and not text.starts_with("Only the layout") {
      (path, row): (Text, Row) = if text[1..].starts_with(".py:") {
        (text[..4], Row(text[5..]))
      } else {
        (old_path, Row(text))
      }

      expect quotes_its_lines(row, before.get(path) else "", after.get(new_path) else "")
    }
  }
}
