import ./helpers { folder_rows, folder_summary }

test "a rename says where the old name is still imported" {
  report = "import sys\nfrom util import load\n\nprint(load(sys.argv[1]))\n"
  expect folder_summary(
    [
      ("util.py", "def load(p):\n    return open(p).read()\n"),
      ("cli.py", "from util import load\n\nprint(load('a'))\nRETRIES = 1\n"),
      ("report.py", report),
    ],
    [
      ("util.py", "def read_text(p):\n    return open(p).read()\n"),
      ("cli.py", "from util import read_text\n\nprint(read_text('a'))\nRETRIES = 3\n"),
      ("report.py", report),
    ],
  ).text == """
    === cli.py
    old  new
    4    4    changed `1` to `3` in `RETRIES = 3`

    === util.py
    old  new
    1    1    renamed function `load` to `read_text`; also in cli.py (old lines 1, 3; new lines 1, 3); but `load` is still imported on report.py:2

    """
}

// What became of the file that may import the name.
type Importer = same | reformatted | edited | added | moved

// Renames `load` in util.py, and returns where it's said to be imported.
fn imported_on(definition: Str, source: Str, importer: Importer) -> Text? {
  var before: List<(Text, Text)> = [("util.py", definition)]
  match importer {
    :same => before.push(("a.py", source))
    :reformatted => before.push(("a.py", "# Note\n{source}"))
    :edited => before.push(("a.py", "pass\n{source}"))
    :added => {}
    :moved => before.push(("z.py", source))
  }

  summary =
    folder_summary(before, [("util.py", definition.replace("load", "read")), ("a.py", source)])
  expect summary.troubles == []
  Text(try summary.text.cut_text("; but `load` is still imported on ").1?.cut('\n').0)
}

table Usage | source: Str                                       | place: Str? {
  aliased   | "from other import load as x"                     | "a.py:1"
  listed    | "from . import (\n  x,\n  load,\n)\nfrom util import load" | "a.py:3"
  nested    | "def f():\n  try: x\n  except E:\n    from util import load" | "a.py:4"
  in_case   | "match x:\n  case 1:\n    from util import load"  | "a.py:3"
  wide      | "from util import ｌｏａｄ"                       | "a.py:1"
  continued | "from util import x, \\\r\n  load;y"              | "a.py:2"
  remarked  | "# import (\nfrom.import\\\n(x,  # (old)\n  load#\n)" | "a.py:4"
  alias     | "from util import read as load"                   | none
  module    | "import load\nfrom load import x"                 | none
  quoted    | "'from util import load'\nfrom util import loads" | none
}

test "any new file's from-import counts, by the name that it asks for" {
  usage = each(Usage.all)
  expect imported_on("def load(): pass", usage.source, each(Importer.all)) == usage.place
}

// What could mislead a search of the text for a list of imports.
table Decoy    | text: Str {
  word         | "import "
  opening      | "("
  closing      | ")"
  comment      | "#"
  line_end     | "\n"
  continuation | "\\\n"
}

type Decoys = List<Decoy> where it.size <= 8

test "nothing in a string before an import hides it" (decoys: Decoys, usage: Usage) {
  text = decoys.map(decoy => decoy.text).join("")
  separator = if usage.source.starts_with("from") { "; " } else { "\n" }
  source = "'''{text}'''{separator}{usage.source}"
  expect (imported_on("def load(): pass", source, :same) is none) == (usage.place is none)
}

test "imports are only searched for a name that was defined at the top level" {
  source = "from util import load"
  expect imported_on(
    each("load = 1", "class load: pass", "if x:\n  def load(): pass"),
    source,
    :same,
  ) == "a.py:1"
  expect imported_on(
    each("class K:\n  def load(): pass", "def f(load): return load"),
    source,
    :same,
  ) is none
}

test "a file with the same bytes is never trouble, even if it imports a renamed name" {
  heading = each("print 'hi'", "# coding: nonsense", "# coding: rot13", "# coding: utf-16", "\0")
  expect imported_on("def load(): pass", "{heading}\nfrom util import load", :same) is none
}

test "the first import of an old name is named, and makes a rename of a variable's one change" {
  line = "from c import X\n"
  expect folder_rows(
    [("a.py", "\n" + line), ("c.py", "X = 1"), ("d.py", "")],
    [("a.py", "\n" + line), ("c.py", "Y = 1"), ("d.py", line)],
  )[1] == "1 1 renamed `X` to `Y`; but `X` is still imported on a.py:2"
}

test "an import that was changed to a name hasn't been missed" {
  expect folder_rows(
    [("a.py", "x = 1"), ("b.py", "y = 2"), ("c.py", "from a import x")],
    [("a.py", "y = 1"), ("b.py", "z = 2"), ("c.py", "from a import y")],
  )
    == [
      "=== a.py",
      "1 1 renamed `x` to `y`; also in c.py (old line 1; new line 1)",
      "=== b.py",
      "1 1 changed `y` to `z` in `z = 2`",
    ]
}
