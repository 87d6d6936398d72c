// What a reviewer reads when blocks come, go or change around other code.
import ./helpers { call, rows, text_of }
import ./programs { Lines, Script, banner, banner_size, drafts, pick_statement, program, with_code }
import ./reader { Row, is_self_replacement, range, scope_at }

test "a block that's put around statements, or taken away, doesn't edit them" {
  block = "  {call}  print(d, e, f)\n"
  flat = "{call}print(d, e, f)\n"
  expect rows(flat, "with lock:\n{block}") == ["1-2 1-3 inserted `with lock:` around 2 statements"]
  expect rows("if x:\n  {call}", call) == ["1-2 1 deleted `if x:` from around `print(a, b, c)`"]
  expect rows("if x:\n{block}", "while y:\n{block}")
    == ["1-3 1-3 replaced `if x:` with `while y:`, keeping 2 statements"]
}

test "a block's heading doesn't hide the statements that came or went with it" {
  expect rows("if x:\n  {call}else:\n  a\n  b", call)
    == ["1-5 1 deleted `if x:` from around `print(a, b, c)`, dropping 2 statements"]
  expect rows("if x: a", "while y:\n  del b\n  del c")
    == ["1 1-3 replaced `if x:` with `while y:`, dropping 1 statement, adding 2 statements"]
}

test "an edit is found in a block that was also wrapped" {
  expect rows("a = f(1)\nreturn a", "try:\n  a = f(2)\n  return a\nfinally: b()") == [
    "1-2 1-4 inserted `try:` around 2 statements, adding 1 statement",
    "1 2 changed `1` to `2` in `a = f(2)`",
  ]
}

const guarded = "def reset(db, u):\n  if u.active:\n    if u.is_admin:\n      wipe(db, u)"
const unguarded = "def reset(db, u):\n  wipe(db, u)"
const retried = "def reset(db, u):\n  with db.lock:\n    for _ in range(3):\n      wipe(db, u)"

test "each block that came or went around a statement has its own row" {
  expect rows(guarded, unguarded) == [
    "2-4 2 reset: deleted `if u.active:` from around `wipe(db, u)`",
    "3-4 2 reset: deleted `if u.is_admin:` from around `wipe(db, u)`",
  ]
  expect rows(unguarded, retried) == [
    "2 2-4 reset: inserted `with db.lock:` around `wipe(db, u)`",
    "2 3-4 reset: inserted `for _ in range(3):` around `wipe(db, u)`",
  ]
}

test "a block that came or went inside one that was replaced has its own row" {
  expect rows(guarded, "def reset(db, u):\n  with db.lock:\n    wipe(db, u)") == [
    "2-4 2-3 reset: replaced `if u.active:` with `with db.lock:`, keeping 1 statement",
    "3-4 3 reset: deleted `if u.is_admin:` from around `wipe(db, u)`",
  ]
  expect rows(guarded, retried) == [
    "2-4 2-4 reset: replaced `if u.active:` with `with db.lock:`, keeping 1 statement",
    "3-4 3-4 reset: replaced `if u.is_admin:` with `for _ in range(3):`, keeping 1 statement",
  ]
}

test "a guard inside one that was replaced is named, with the statement that it dropped" {
  before = "def f(u):\n    if u.active:\n        if u.admin:\n            log(1)\n            wipe(db, u)\n"
  after = "def f(u):\n    with lock:\n        wipe(db, u)\n"
  expect text_of(before, after) == """
    old  new
    2-5  2-3  f: replaced `if u.active:` with `with lock:`, keeping 1 statement
    3-5  3    f: deleted `if u.admin:` from around `wipe(db, u)`, dropping 1 statement

    """
}

test "a guard that went isn't taken for the one that stayed outside it" {
  source = """
    def peek(self, want):
      if self.have < want:
        current = self.raw.read(want)
        if current:
          #self.buffer = self.buffer[self.at:] + current
    """

  expect rows(source.replace("#", "if a:\n        if b:\n          "), source.replace("#", "")) == [
    "5-7 5 peek: deleted `if a:` from around `self.buffer = self.buffer[self.at:] + current`",
    "6-7 5 peek: deleted `if b:` from around `self.buffer = self.buffer[self.at:] + current`",
  ]
}

test "a block that stays around a statement isn't taken for the one that went outside it" {
  expect rows(
    "if x:\n  try:\n    {call}    del a\n  finally: b",
    "try:\n  with y:\n    {call}except E:\n{"  import c\n".repeat(30)}",
  )[0] == "1-5 1-34 deleted `if x:` from around `try:`"
}

test "a block only replaces one that's around the same statements" {
  before = "if x:\n  {call}print(d, e, f)"
  after = "while y:\n  {call}  print(d, e, f)"
  expect rows(before, after) == [
    "2-3 1-3 inserted `while y:` around 2 statements",
    "1-2 2 deleted `if x:` from around `print(a, b, c)`",
  ]
  expect rows(after, before) == [
    "2 1-2 inserted `if x:` around `print(a, b, c)`",
    "1-3 2-3 deleted `while y:` from around 2 statements",
  ]
}

test "a block that came or went around a statement has its lines, and the statement's" (
  generated: Lines,
  drawn: u8,
) {
  source = program(generated)
  lines = source.lines()
  at = pick_statement(lines, drawn)
  bare = with_code(lines, at, "del z, y")
  wrapped = banner + with_code(lines, at, "with x:\n  del z, y\n  import w")
  block = range(banner_size + at + 1, 3)
  scope = scope_at(lines, at)
  expect rows(bare, wrapped)
    == ["{at + 1} {block} {scope}inserted `with x:` around `del z, y`, adding 1 statement"]
  expect rows(wrapped, bare)
    == ["{block} {at + 1} {scope}deleted `with x:` from around `del z, y`, dropping 1 statement"]
}

// Each # stands for a number that makes the block's name its own.
table Wrapper | heading: Str | ending: Str              | ending_size: Size {
  guard       | "if z#:"     | ""                       | 0
  choice      | "if z#:"     | "else:\n  global w"      | 1
  repeat      | "while z#:"  | ""                       | 0
  context     | "with z#:"   | ""                       | 0
  attempt     | "try:"       | "except z#:\n  global w" | 2
  function    | "def z#():"  | ""                       | 0
}

// A block, which may have a statement that's kept, and one that isn't, after the block inside it.
data Layer { wrapper: Wrapper, has_kept: Bool, has_extra: Bool }
type Layers = List<Layer> where 1 <= it.size <= 5

// Returns the code of the first of these blocks, which has the rest inside it.
fn layered_code(layers: [Layer]) -> Text {
  [layer, ..] = layers else return "del z, y"
  var body = layered_code(layers[1..])
  if layer.has_kept { body += "\ndel z, y{layers.size}" }
  if layer.has_extra { body += "\nimport w" }
  code = "{layer.wrapper.heading}\n  {body.replace("\n", "\n  ")}\n{layer.wrapper.ending}"
  code.trim_end().replace("#", "{layers.size}")
}

test "every block that came or went around kept code has its row, outermost first" (
  generated: Lines,
  drawn: u8,
  layers: Layers,
) {
  source = program(generated)
  lines = source.lines()
  at = pick_statement(lines, drawn)
  kept =
    layered_code(layers).lines().map(line => line.trim()).filter(line => line.starts_with("del"))
  bare = with_code(lines, at, kept.join("\n"))
  wrapped = banner + with_code(lines, at, layered_code(layers))

  var insertions = List<Text>(), deletions = List<Text>()
  for depth, layer in layers {
    code = layered_code(layers[depth..])
    scope = scope_at(wrapped.lines(), banner_size + at + depth)
    name: Text = if layer.wrapper == :function {
      "function `z{layers.size - depth}`"
    } else {
      "`{code.lines()[0]}`"
    }

    count = code.count("del ")
    inside: Text = if count == 1 { "`del z, y`" } else { "{count} statements" }
    others = Int(layer.has_extra) + layer.wrapper.ending_size
    tally: Text = if others == 0 { "" } else { ", # {others.with_noun("statement")}" }
    bare_lines = range(at + 1, count)
    own_lines = range(banner_size + at + depth + 1, code.lines().size)
    insertions.push(
      "{bare_lines} {own_lines} {scope}inserted {name} around {inside}{tally.replace("#", "adding")}"
    )
    deletions.push(
      "{own_lines} {bare_lines} {scope}deleted {name} from around {inside}{tally.replace("#", "dropping")}"
    )
  }

  expect rows(bare, wrapped) == insertions
  expect rows(wrapped, bare) == deletions
}

test "when some blocks take the place of others, each that's in just one version is named" (
  old_layers: Layers,
  new_layers: Layers,
) {
  // A small statement in an unrelated function isn't taken to be kept.
  before = layered_code(old_layers).replace("del z", "del a, b, c")
  after = layered_code(new_layers).replace("del z", "del a, b, c").replace("z", "v")
  listed = rows(before, after).map(text => Row(text))
  expect not listed.any(row => is_self_replacement(row))

  // Code that's said to have moved, as a function that gains a block has, isn't kept code.
  if listed.any(row => row.verb == "moved") { return }
  for line in before.lines() + after.lines() {
    if not line.ends_with(":") or line.trim() is "try:" | "else:" or line.contains("except") {
      continue
    }

    name = line.trim().trim_suffix(":").trim_suffix("()").cut(' ').1 else panic("it has a name")
    expect listed.any(row => row.quotes.any(quote => quote.contains(name)))
  }
}

test "a statement that enters or leaves a block's else has moved" {
  flat = "{call}print(d, e, f)"
  split = "if x:\n  {call}else:\n  print(d, e, f)"
  expect rows(flat, split) == [
    "1 1-4 inserted `if x:` around `print(a, b, c)`",
    "2 4 moved `print(d, e, f)` from the top level to the else branch of `if x:`",
  ]
  expect rows(split, "while y:\n  {call}  print(d, e, f)") == [
    "1-4 1-3 replaced `if x:` with `while y:`, keeping 1 statement",
    "4 3 moved `print(d, e, f)` from the else branch of `if x:` to `while y:`, now after `print(a, b, c)`",
  ]
}

// Blocks with a place for one statement, in a clause that the block's heading doesn't speak for.
table Clause | code: Str {
  else_of_if | "if x:\n  import w\nelse:\n  #"
  later_if   | "if x:\n  import w\nelif w:\n  #"
  loop_else  | "while x:\n  import w\nelse:\n  #"
  handler    | "try:\n  import w\nexcept x:\n  #"
  cleanup    | "try:\n  import w\nfinally:\n  #"
  one_case   | "match x:\n  case 1:\n    #"
  nested     | "with x:\n  if w:\n    import w\n  else:\n    #"
}

test "a statement that enters or leaves any clause but a body has a move of its own" (
  generated: Lines,
  drawn: u8,
  clause: Clause,
  is_replacement: Bool,
) {
  source = program(generated)
  lines = source.lines()
  at = pick_statement(lines, drawn)
  statement = "del z, y, v, u"
  outside =
    with_code(lines, at, if is_replacement { "for t in s:\n  {statement}" } else { statement })
  inside = with_code(lines, at, clause.code.replace("#", statement))
  for listed in [rows(outside, inside), rows(inside, outside)] {
    expect listed.count(row => row.contains("moved `{statement}` from ")) == 1
    expect not listed.any(row => row.contains(" around ") or row.contains("keeping"))
  }
}

test "a small try that gains many statements is the same try" {
  expect rows("try:\n  a\nfinally: b", "try:\n  del c\n  del d\n  del e\n  del f\n  a\nfinally: b")
    == ["(1) 2-5 inserted 4 statements (`del c` to `del f`)"]
}

test "a try that was wholly rewritten has its edits listed" {
  expect rows("try:\n  del a\nfinally:\n  pass", "try:\n  import b\nfinally:\n  f(c, d)")
    == ["2 2 replaced `del a` with `import b`", "4 4 replaced `pass` with `f(c, d)`"]
}

test "a try whose except becomes except* has a row for that" {
  expect rows("try: a\nexcept E: b", "try: a\nexcept* E: b")
    == ["(1) 1 inserted `except*` in `try:`"]
}

test "an edit in an except clause is listed, though a statement moved to the else" {
  start = "def read(path):\n  try:\n    data = load(path)\n"
  expect rows(
    "{start}    return parse(data)\n  except OSError:\n    raise",
    "{start}  except OSError:\n    return None\n  else:\n    return parse(data)",
  )
    == [
      "6 5 read: replaced `raise` with `return None`",
      "4 7 read: moved `return parse(data)` from `try:` to the else branch of `try:`",
    ]
}

test "an edit in a bare except is listed" {
  start = "try:\n  db.commit()\nexcept:\n"
  expect rows("{start}  raise", "{start}  db.rollback()\n  raise")
    == ["(3) 4 inserted `db.rollback()`"]
}

test "two long headings are quoted where they differ, even in a part that both have" {
  long = "if f({"item, ".repeat(15)}#):\n"
  listed = rows("{long.replace("#", "1")}  pass", long.replace("#", "2") + "  del a\n".repeat(50))
  expect listed[0].contains(", 1):` with `…") and listed[0].contains(", 2):`")
}

test "no row says that a block was replaced by one with the same heading" (
  script: Script,
  is_bare: Bool,
) {
  (before, after) = drafts(script)
  clause = if is_bare { "except:" } else { "except a.Error:" }
  for text in rows(
    before.replace("except a.Error:", clause),
    after.replace("except a.Error:", clause),
  ) {
    expect not is_self_replacement(Row(text))
  }
}

// Blocks with two bodies, and two places for a statement that may move. Each is a letter.
table Frame | code: Str {
  attempt   | "try:\n  A\n  M\nfinally:\n  N\n  B"
  handlers  | "try:\n  pass\n  M\nexcept x:\n  A\nexcept y:\n  B\nelse:\n  N\n  pass"
  bare      | "try:\n  pass\n  M\nexcept x:\n  A\nexcept:\n  B\nelse:\n  N\n  pass"
  nested    | "try:\n  M\n  try:\n    A\n  except:\n    B\nfinally:\n  N\n  pass"
  in_branch | "if x:\n  M\n  with y:\n    A\n  while w:\n    B\nelse:\n  N\n  pass"
  cases     | "if w:\n  M\n  match x:\n    case 1:\n      A\n    case _:\n      B\nelse:\n  N\n  pass"
}

table Simple | code: Str {
  throw      | "raise"
  give       | "return None"
  call       | "db.rollback()"
  long_call  | "log(db, 'failed', level=2)"
  removal    | "del db"
  module     | "import os"
}

type Body = List<Simple> where 1 <= it.size <= 6

fn Frame.filled(self, bodies: [Body; 2], is_moved: Bool) -> Text {
  var lines = List<Text>()
  for line in @code.lines() {
    match line.trim() {
      "A" => lines.append(bodies[0].map(simple => line.replace("A", simple.code)))
      "B" => lines.append(bodies[1].map(simple => line.replace("B", simple.code)))
      "M" => if not is_moved { lines.push(line.replace("M", "z = parse(v, u)")) }
      "N" => if is_moved { lines.push(line.replace("N", "z = parse(v, u)")) }
      else => lines.push(line)
    }
  }

  lines.join("\n")
}

test "if every heading is as it was, the rows are about the statements inside" (
  frame: Frame,
  old_bodies: [Body; 2],
  new_bodies: [Body; 2],
  is_moved: Bool,
) {
  // Statements that go from one body to the other may take their block along.
  has_crossed = [0, 1].any(at => old_bodies[at].any(simple => new_bodies[1 - at].has(simple)))
  for text in rows(frame.filled(old_bodies, false), frame.filled(new_bodies, is_moved)) {
    row = Row(text)
    expect not is_self_replacement(row) and (has_crossed or not row.quotes[0].ends_with(":"))
  }
}
