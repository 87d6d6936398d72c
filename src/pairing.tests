import ./helpers { folder_rows, folder_summary }

test "a file that moved has one section, with its edits" {
  functions = "\ndef get(url):\n    return send('GET', url)\n\ndef put(url, body):\n    return send('PUT', url, body)\n"
  expect folder_summary(
    [("a/colors.py", "RED = 1\nBLUE = 2\n"), ("net.py", "TIMEOUT = 30\n{functions}")],
    [
      ("b/colors.py", "RED = 1\nBLUE = 2\n"),
      ("web/client.py", "TIMEOUT = 60\n{functions}\nclass Refused(Exception):\n    pass\n"),
    ],
  ).text == """
    === b/colors.py (moved from a/colors.py)

    === web/client.py (moved from net.py)
    old  new
    1    1     changed `30` to `60` in `TIMEOUT = 60`
    (7)  9-10  inserted class `Refused`

    """
}

test "an empty file doesn't move, and a reformatted one does" {
  expect folder_rows([("a.py", "# One"), ("z.py", "x=1")], [("b.py", "# One"), ("c.py", "x = 1")])
    == [
      "=== a.py (deleted)",
      "=== b.py (added)",
      "=== c.py (moved from z.py)",
      "Only the layout or comments changed in 1 statement.",
    ]
}

// Has a function for each letter.
fn defining(names: Str) -> Text {
  names.char_list().map(name => "def {name}(): pass\n").join("")
}

// Each file is the letters of its functions, and its path is its position.
fn headings(before: [Text], after: [Text]) -> List<Text> {
  folder_rows(
    List.filled_by(before.size, at => ("old{at}.py", defining(before[at]))),
    List.filled_by(after.size, at => ("new{at}.py", defining(after[at]))),
  ).filter(row => row.starts_with("==="))
}

test "a file has moved if more than half of each one's names are in the other" {
  expect headings(["abc"], [each("ab", "abd", "abcde", "aaaab")])
    == ["=== new0.py (moved from old0.py)"]
  expect headings(["abc"], [each("a", "abde", "abcdef", "")])
    == ["=== new0.py (added)", "=== old0.py (deleted)"]
}

test "equal files are paired first, and ties go by path order" {
  expect headings(["ab", "abc"], ["abc", "abd"])
    == ["=== new0.py (moved from old1.py)", "=== new1.py (moved from old0.py)"]
  expect headings(["a", "a"], ["a"])
    == ["=== new0.py (moved from old0.py)", "=== old1.py (deleted)"]
  expect headings(["abc"], ["bc", "abcd"])
    == ["=== new0.py (moved from old0.py)", "=== new1.py (added)"]
}
