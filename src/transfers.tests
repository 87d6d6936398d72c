import ./helpers { folder_rows, folder_summary }
import ./programs { Lines, Script, drafts, program }

const parse = "def parse(line):\n    return line.split(',')\n"

test "an intact function's move is one entry, where it arrived" {
  expect folder_summary(
    [("é.py", "A = 1\n{parse}"), ("text.py", "B = 1\n")],
    [("é.py", "A = 1\n"), ("text.py", "{parse}B = 2\n")],
  ).text == """
    === text.py
    old       new
    é.py:2-3  1-2  moved function `parse` from é.py
    1         3    changed `1` to `2` in `B = 2`

    """
}

test "a class can move from a deleted file to an added one" {
  expect folder_rows(
    [("a.py", "class K: x=1\n{parse}")],
    [("b.py", "class K: x = 1\n"), ("c.py", parse)],
  )
    == [
      "=== a.py (deleted)",
      "=== b.py (added)",
      "a.py:1 1 moved class `K` from a.py",
      "=== c.py (added)",
      "a.py:2-3 1-2 moved function `parse` from a.py",
      "Only the layout or comments changed in 1 statement.",
    ]
}

test "a copy isn't a move, and nor is a move into a class" {
  expect folder_rows([("a.py", "{parse}A")], [("a.py", "A\n{parse}"), ("b.py", parse)]) == [
    "=== a.py",
    "1-2 2-3 moved function `parse`, now after `A`",
    "=== b.py (added)",
    "(1) 1-2 inserted function `parse`",
  ]
  expect folder_rows(
    [("a.py", "def f(): pass"), ("b.py", "class K:\n  x")],
    [("a.py", ""), ("b.py", "class K:\n  x\n  def f(): pass")],
  ) == ["=== a.py", "1 (1) deleted function `f`", "=== b.py", "(2) 3 K: inserted function `f`"]
}

test "an intact function isn't taken for what's now in its place" {
  name = each("parse", "split")
  expect folder_rows(
    [("a.py", parse), ("b.py", "")],
    [("a.py", "def {name}(line):\n    return line.split(';')\n"), ("b.py", parse)],
  )
    == [
      "=== a.py",
      "(1) 1-2 inserted function `{name}`",
      "=== b.py",
      "a.py:1-2 1-2 moved function `parse` from a.py",
    ]
}

fn fee(rate: Int) -> Text { "def fee(t):\n    return t * {rate}\n" }

test "two copies of a function that were each edited don't swap files" {
  before: List<(Text, Text)> = [("pkg/a.py", fee(2)), ("vendor/a.py", fee(1))]
  expect folder_rows(before, [("pkg/a.py", fee(3)), ("vendor/a.py", fee(2))]) == [
    "=== pkg/a.py",
    "2 2 fee: changed `2` to `3` in `return t * 3`",
    "=== vendor/a.py",
    "2 2 fee: changed `1` to `2` in `return t * 2`",
  ]

  // Not even if they traded texts.
  expect folder_rows(before, [("pkg/a.py", fee(1)), ("vendor/a.py", fee(2))], ["pkg"])
    == ["=== pkg/a.py", "2 2 fee: changed `2` to `1` in `return t * 1`"]
}

test "an edited function doesn't move between two files that each keep one of its name" {
  expect transfers_in([fee(1), fee(2), fee(3), ""], [fee(3), fee(4), "", fee(2)]) == [
    "2.py:2-3 2-3 moved function `fee` from 2.py",
    "1.py:2-3 2-3 moved function `fee` from 1.py",
  ]
}

test "an intact function can read as deleted and inserted in two files that each keep its name" {
  expect folder_rows(
    [("a.py", fee(2)), ("b.py", fee(2)), ("c.py", ""), ("d.py", fee(1))],
    [("a.py", fee(1)), ("b.py", ""), ("c.py", fee(2)), ("d.py", fee(2))],
  ).filter(row => not row.contains("moved") and not row.starts_with("==="))
    == ["(1) 1-2 inserted function `fee`", "1-2 (1) deleted function `fee`"]
}

test "a function's copies move between files in path order, and one that kept its place stays" {
  others = "def f(): pass\ndef g(): pass\n"
  expect folder_rows(
    [("b.py", "{parse}A\nB\n{parse}"), ("c.py", ""), ("d.py", ""), ("z.py", others + parse)],
    [("a.py", others), ("b.py", "A\nB\n{parse}"), ("c.py", parse), ("d.py", parse)],
  )
    == [
      "=== a.py (moved from z.py)",
      "=== c.py",
      "b.py:1-2 1-2 moved function `parse` from b.py",
      "=== d.py",
      "z.py:3-4 1-2 moved function `parse` from z.py",
    ]
}

test "a function that moved intact to another file is a move, whatever else changed" (
  source: Script,
  target: Script,
  body: Lines,
) {
  (old_a, new_a) = drafts(source)
  (old_b, new_b) = drafts(target)
  function = "def z():\n{program(body, depth: 1)}"
  last = function.lines().size
  rows = folder_rows(
    [("a.py", function + old_a), ("b.py", old_b)],
    [("a.py", new_a), ("b.py", function + new_b)],
  )
  expect rows.filter(row => row.contains("moved function `z`") or row.contains(" z: "))
    == ["a.py:1-{last} 1-{last} moved function `z` from a.py"]
}

const clean = "def clean(text):\n    text = text.strip()\n    return text[:80]\n"

const edited_clean =
  "def clean(text):\n    text = text.strip()\n    print(text)\n    return text[:79]\n"

test "the edits in a function that changed file are listed after its move" {
  keep = "def keep():\n    return 1\n"
  expect folder_summary(
    [("util.py", "{parse}\n{keep}\n{clean}"), ("text.py", "WIDTH = 80\n")],
    [("util.py", keep), ("text.py", "WIDTH = 80\n\n{parse}\n{edited_clean}")],
  ).text == """
    === text.py
    old          new
    util.py:1-2  3-4  moved function `parse` from util.py
    util.py:7-9  6-9  moved function `clean` from util.py
    util.py:(8)  8    clean: inserted `print(text)`
    util.py:9    9    clean: changed `80` to `79` in `return text[:79]`

    """
}

test "any kind of edit in a function that moved is told where it arrived" {
  expect folder_rows(
    [("a.py", "def f(s):\n  del x\n  g(s, 1)\n  pass\n  return s"), ("b.py", "h(s)")],
    [("a.py", ""), ("b.py", "def f(t):\n  g(t, 1)\n  del x\n  return t\nh(t)")],
  )
    == [
      "=== b.py",
      "a.py:1-5 1-4 moved function `f` from a.py",
      "a.py:1 1 renamed `s` to `t` in 4 places (old lines 1, a.py:1, a.py:3, a.py:5; new lines 1-2, 4-5)",
      "a.py:4 (2) f: deleted `pass`",
      "a.py:2 3 f: moved `del x`, now after `g(t, 1)`",
    ]
}

// Returns the rows for moves between files, when each file has a statement that stays.
fn transfers_in(before: [Text], after: [Text]) -> List<Text> {
  folder_rows(
    List.filled_by(before.size, at => ("{at}.py", "A\n" + before[at])),
    List.filled_by(after.size, at => ("{at}.py", "A\n" + after[at])),
  ).filter(row => row.ends_with(".py") and row.contains(" moved "))
}

test "an edited definition is only paired if just one of its kind and name left, and one arrived" {
  other = "def clean(): pass\n"
  expect transfers_in([clean, ""], ["", other]) == ["0.py:2-4 2 moved function `clean` from 0.py"]
  expect transfers_in([clean, ""], ["", "class clean: pass"]) == []
  expect transfers_in([clean, other, ""], ["", "", edited_clean]) == []
  expect transfers_in([clean, "", ""], ["", other, edited_clean]) == []

  // One that stays in its file doesn't count, and nor does one that moved intact.
  expect transfers_in([clean, other, ""], ["", "def clean(a): pass", edited_clean]).size == 1
  expect transfers_in([clean, other, "", ""], ["", "", other, edited_clean]).size == 2
}

// The versions of one definition that a file has, before and after.
type Rate = Int where 1 <= it <= 3
type Rates = List<Rate> where it.size <= 2
type Holdings = List<(Rates, Rates)> where 2 <= it.size <= 5

test "a definition never moves between two files that each have one before and after" (
  holdings: Holdings,
  is_class: Bool,
) {
  heading = if is_class { "class fee:" } else { "def fee(t):" }
  var before = List<(Text, Text)>(), after = List<(Text, Text)>(), settled = Set<Text>()
  for at, (olds, news) in holdings {
    before.push(("{at}.py", olds.map(rate => "{heading} t *= {rate}\n").join("")))
    after.push(("{at}.py", news.map(rate => "{heading} t *= {rate}\n").join("")))
    if olds.size == 1 and news.size == 1 { settled.add("{at}.py") }
  }

  var section = "", went = List<(Text, Text)>(), came = List<(Text, Text)>()
  for row in folder_rows(before, after) {
    if row.strip_prefix("=== ") is some(path) { section = path }
    if row.cut_text("`fee` from ").1 is some(from) {
      expect not (settled.has(section) and settled.has(from))
    }

    if row.contains(" deleted ") { went.push((section, line_at(before, section, row, 0))) }
    if row.contains(" inserted ") { came.push((section, line_at(after, section, row, 1))) }
  }

  // Between any other two files, an intact one has still moved.
  for (from, code) in went {
    for (to, other) in came {
      expect code != other or (settled.has(from) and settled.has(to))
    }
  }
}

// Returns the line that one of a row's first two cells gives.
fn line_at(files: [(Text, Text)], path: Str, row: Str, column: Int) -> Text {
  file = files.first_where(file => file.0 == path) else panic("it's one of them")
  number = row.words().list()[column].to_int() else panic("each is on one line")
  file.1.lines()[number - 1]
}

test "a function that could have been renamed or have moved goes with what's more like it" {
  renamed = clean.replace("clean", "tidy")
  expect transfers_in([clean, ""], [renamed, "def clean(): pass"]) == []
  expect transfers_in(["def clean(): pass", renamed], ["", clean]) == []

  alike = "def tidy(row):\n    row = row.lower()\n    return row[:5]\n"
  moved = "0.py:2-4 2-5 moved function `clean` from 0.py"
  expect transfers_in([clean, ""], [alike, edited_clean]) == [moved]
  expect transfers_in([clean, alike], ["", edited_clean]) == [moved]
}

test "a method that stays in its file has moved there, even if its class changed file" {
  before: List<(Text, Text)> = [("a.py", "class K:\n  x\n  def f(): pass"), ("b.py", "")]
  after: List<(Text, Text)> = [("a.py", "def f(): pass"), ("b.py", "class K:\n  x")]
  expect folder_rows(before, after) == [
    "=== a.py",
    "3 1 moved function `f` from class `K` to the top level",
    "=== b.py",
    "a.py:1-3 1-2 moved class `K` from a.py",
  ]
  expect folder_rows(after, before) == [
    "=== a.py",
    "b.py:1-2 1-3 moved class `K` from b.py",
    "1 3 K: moved function `f` from the top level to class `K`, now after `x`",
  ]
}

test "a stub that's left where a function moved from reads as inserted" {
  expect folder_summary(
    [("a.py", "def fee(t):\n    return t * 2\n"), ("b.py", "B = 1\n")],
    [
      ("a.py", "def fee(t):\n    import b\n    return b.fee(t)\n"),
      ("b.py", "B = 1\ndef fee(t):\n    return t * 2\n"),
    ],
  ).text == """
    === a.py
    old  new
    (1)  1-3  inserted function `fee`

    === b.py
    old       new
    a.py:1-2  2-3  moved function `fee` from a.py

    """
}
