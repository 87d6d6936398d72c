// What a reviewer reads when one statement comes or goes among code that's much like it.
import ./helpers { indented, margin, rows, text_of }

table Call | code: Str {
  lock     | "lock(src)"
  parent   | "lock(src.parent)"
  unlock   | "unlock(src)"
  transfer | "copy(src, dst, size=4096)"
}

// A block's body goes where the # is.
table Block | code: Str {
  cleanup   | "try:\n#\nfinally:\n  unlock(src)"
  attempt   | "try:\n#\nexcept OSError:\n  pass"
  handler   | "try:\n  pass\nexcept:\n#"
  guard     | "if src:\n#"
  choice    | "if dst:\n#\nelse:\n  lock(src)"
  context   | "with src:\n#"
  function  | "def f():\n#"
}

type Calls = List<Call> where it.size <= 2
data Level { block: Block, above: Calls, below: Calls }
type Levels = List<Level> where it.size <= 5

// Returns one statement, in which each block has the next inside it, and the last has the call.
fn nested_lines(levels: [Level], call: Call) -> List<Text> {
  [level, ..] = levels else return [Text(call.code)]
  body = level.above.map(above => Text(above.code))
    + nested_lines(levels[1..], call)
    + level.below.map(below => Text(below.code))
  level.block.code.replace("#", indented(body).join("\n")).lines().map(line => Text(line))
}

fn is_clause(line: Str) -> Bool {
  ["except", "else", "finally"].any(word => line.trim().starts_with(word))
}

// Returns the first line after the statement that starts on this one.
fn statement_end(lines: [Text], start: Int) -> Int {
  depth = margin(lines[start]).size
  size = lines[start + 1..].find_where(line => margin(line).size + Int(is_clause(line)) <= depth)
  if size is some(count) { start + 1 + count } else { lines.size }
}

// Picks a line on which a statement starts.
fn pick_start(lines: [Text], drawn: u8) -> Int {
  starts = List.filled_by(lines.size, at => at).filter(at => not is_clause(lines[at]))
  starts[Int(drawn) % starts.size]
}

// With `is_alone` false, the code is in a function, and a value outside that changes too.
fn file_of(lines: [Text], is_alone: Bool, value: Int) -> Text {
  if is_alone { lines.join("\n") } else { "def g():\n{indented(lines).join("\n")}\nz = {value}" }
}

test "one statement that came or went is one row, whatever it resembles nearby" (
  levels: Levels,
  call: Call,
  drawn: u8,
  extra: (Levels, Call),
  is_block: Bool,
  is_alone: Bool,
) {
  shorter = nested_lines(levels, call)
  at = pick_start(shorter, drawn)
  var added = nested_lines(if is_block { extra.0[..] } else { [] }, extra.1)

  // With other changes in the file, a function whose old self turns up intact has moved there.
  if not is_alone { added = added.map(line => line.replace("def f", "def h")) }
  longer = shorter[..at] + indented(added, margin(shorter[at])) + shorter[at..]
  (short, long) = (file_of(shorter, is_alone, 1), file_of(longer, is_alone, 2))
  for (listed, verb, column) in [
    (rows(short, long), "inserted", 1),
    (rows(long, short), "deleted", 0),
  ] {
    expect listed.size == 1 + Int(not is_alone) and listed[0].contains(" {verb} ")

    // Of several copies in a row, any could be the one. So the row's lines are taken out again.
    cell = listed[0].words().list()[column]
    first = (cell.cut('-').0.to_int() else panic("it has lines")) - 1 - Int(not is_alone)
    expect longer[..first] + longer[first + added.size..] == shorter
  }
}

test "a statement that goes above a docstring also makes data of its margin" {
  docstring = "  '''One.\n  Two.'''"
  expect rows("def f():\n{docstring}", "def f():\n  del a\n{docstring}")
    == ["(1) 2 f: inserted `del a`", "2-3 3-4 f: changed `'One.\\nTwo.'` to `'One.\\n Two.'`"]
}

// A block that's put around a statement. It's like the others, but has a name of its own for the #.
table NewBlock | heading: Str {
  guard        | "if z#:"
  context      | "with z#:"
  repeat       | "while z#:"
}

type NewBlocks = List<NewBlock> where 1 <= it.size <= 3

test "blocks that came or went around a statement are named, whatever they resemble nearby" (
  levels: Levels,
  call: Call,
  drawn: u8,
  new_blocks: NewBlocks,
  is_alone: Bool,
) {
  // A function that gains a block has moved.
  shorter = nested_lines(levels, call)
  at = pick_start(shorter, drawn)
  if shorter[at].contains("def ") { return }

  end = statement_end(shorter, at)
  var wrapped = copy shorter[at..end], headings = List<Text>()
  for number, new_block in new_blocks {
    headings.insert(0, new_block.heading.replace("#", "{number}"))
    wrapped = ["{margin(shorter[at])}{headings[0]}"] + indented(wrapped)
  }

  longer = shorter[..at] + wrapped + shorter[end..]
  (short, long) = (file_of(shorter, is_alone, 1), file_of(longer, is_alone, 2))
  for (listed, words) in [
    (rows(short, long), "inserted `#` around"),
    (rows(long, short), "deleted `#` from around"),
  ] {
    expect listed.size == headings.size + Int(not is_alone)
    for depth, heading in headings {
      expect listed[depth].ends_with("{words.replace("#", heading)} `{shorter[at].trim()}`")
    }
  }
}

test "a statement that goes above a docstring with a margin is two rows" {
  before = "def f():\n    \"\"\"One.\n    Two.\"\"\"\n    return 1\n"
  after = "def f():\n    x = 1\n    \"\"\"One.\n    Two.\"\"\"\n    return 1\n"
  expect text_of(before, after) == """
    old  new
    (1)  2    f: inserted `x = 1`
    2-3  3-4  f: changed `'One.\\nTwo.'` to `'One.\\n    Two.'`

    """
}

test "a line that's added inside nested trys, or removed, is one row" {
  longer = """
    def sync(src, dst):
      try:
        lock(src)
        try:
          lock(src.parent)
          copy(src, dst, size=4096)
        finally:
          unlock(src)
      except OSError:
        pass
    """

  shorter = longer.replace("      lock(src.parent)\n", "")
  expect rows(shorter, longer) == ["(4) 5 sync: inserted `lock(src.parent)`"]
  expect rows(longer, shorter) == ["5 (4) sync: deleted `lock(src.parent)`"]
}
