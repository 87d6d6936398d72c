// What a reviewer reads when a chain of `if` and `elif` branches changes.
import ./helpers { indented, margin, rows_and_footer, text_of }

const s = "unit == 's':\n        return 1\n"
const m = "unit == 'm':\n        return 60\n"
const h = "unit == 'h':\n        return 3600\n"
const d = "unit == 'd':\n        return 86400\n"
const otherwise = "    else:\n        raise ValueError(unit)\n"

// Each branch has two lines, and the first starts on line 2.
fn seconds(branches: [Str], ending: Str = otherwise) -> Text {
  "def seconds(unit):\n    if {branches.join("    elif ")}{ending}"
}

test "a branch that came or went is one entry" {
  expect text_of(seconds([s, m, d]), seconds([s, m, h, d]))
    == "old  new\n(5)  6-7  seconds: inserted `elif unit == 'h':` and its body\n"
  expect text_of(seconds([s, m, h]), seconds([s, m, h, d]))
    == "old  new\n(7)  8-9  seconds: inserted `elif unit == 'd':` and its body\n"
}

test "a row for a chain's first branch says so, and its neighbor's keyword is no change" {
  ending = "`if unit == 's':` and its body, at the head of the chain\n"
  expect text_of(seconds([m, h, d]), seconds([s, m, h, d]))
    == "old  new\n(1)  2-3  seconds: inserted {ending}"
  expect text_of(seconds([s, m, h, d]), seconds([m, h, d]))
    == "old  new\n2-3  (1)  seconds: deleted {ending}"
}

test "of two branches that are the same, the second is the new one" {
  expect rows_and_footer(seconds([s, m]), seconds([s, s, m]))
    == ["(3) 4-5 seconds: inserted `elif unit == 's':` and its body"]
}

test "a branch whose condition was edited is the same branch" {
  expect text_of(seconds([s, m, h, d]), seconds([s, m, h.replace("'h'", "'hr'"), d]))
    == "old  new\n6    6    seconds: changed `'h'` to `'hr'` in `elif unit == 'hr':`\n"
}

test "an else that holds only an if is the same as an elif" {
  nested = """
    def seconds(unit):
        if unit == 's':
            return 1
        else:
            if unit == 'm':
                return 60
            else:
                raise ValueError(unit)

    """

  expect text_of(nested, seconds([s, m]))
    == "No edits.\n\nOnly the layout or comments changed in 1 statement.\n"
}

test "beside a branch that came or went, edits in the others are reported where they are" {
  expect text_of(seconds([s, m, h, d]), seconds([s, h, d.replace("86400", "86000")])) == """
    old  new
    4-5  (3)  seconds: deleted `elif unit == 'm':` and its body
    9    7    seconds: changed `86400` to `86000` in `return 86000`

    """

  expect rows_and_footer(seconds([s, m]), seconds([s, m, h], otherwise.replace("Value", "Key")))
    == [
      "(5) 6-7 seconds: inserted `elif unit == 'h':` and its body",
      "7 9 seconds: changed `ValueError` to `KeyError` in `raise KeyError(unit)`",
    ]

  expect rows_and_footer(seconds([s, m, d]), seconds([s, m, h, d]).replace("unit", "name")).size
    == 2
}

test "a new branch is one entry beside an edited condition, or a copy of its chain" {
  expect rows_and_footer(
    "if x == 1: a\nelse: b",
    "if x == 7: a\nelif check(x, y) and not y.done: b\nelse: b",
  )
    == [
      "1 1 changed `1` to `7` in `if x == 7:`",
      "(1) 2 inserted `elif check(x, y) and (not y.done):` and its body",
    ]

  longer = "if x == 3: return 2\nelif y: return 2\n"
  expect rows_and_footer("{longer}if y: return 2\n{longer}", "{longer}{longer}del z\n{longer}") == [
    "(2) 3 inserted `if x == 3:` and its body, at the head of the chain",
    "(3) 5 inserted `del z`",
  ]
}

test "a function that moves intact into a new branch isn't taken for the one in its place" {
  listed = rows_and_footer(
    "def g(): return 1\nif a: b",
    "def g(): return 2\nif a: b\nelif c:\n  def g(): return 1",
  )
  expect listed.count(row => row.contains("moved function `g`")) == 1
}

test "a new branch isn't taken for the if around its chain" {
  outer = "if self.is_special:\n"
  rest = "self.exp == 'n':\n    return sign + 'NaN' + self.int\n  else:\n    return sign + 'sNaN' + self.int\n"
  added = "  if self.exp == 'F':\n    return sign + 'Infinity'\n"
  expect rows_and_footer("{outer}  if {rest}x = 1", "{outer}{added}  elif {rest}x = 2") == [
    "(1) 2-3 inserted `if self.exp == 'F':` and its body, at the head of the chain",
    "6 8 changed `1` to `2` in `x = 2`",
  ]
}

test "edits in a chain don't trade a branch for the if around it" {
  before = """
    if s == '-':
      if 'r' in self.mode:
        return stdin
      elif 'w' in self.mode:
        return stdout
      else:
        msg = _('bad mode %r') % self.mode
        raise ValueError(msg)
    """

  after = before
    .replace("return stdin", "return stdin.buffer if 'b' in self.mode else stdin")
    .replace("return stdout", "return stdout.buffer if 'b' in self.mode else stdout")
    .replace("'w' in self.mode", "any(c in self.mode for c in 'wax')")
  expect rows_and_footer(before, after) == [
    "3 3 replaced `return stdin` with `return stdin.buffer if 'b' in self.mode else stdin`",
    "4-5 (3) deleted `elif 'w' in self.mode:` and its body",
    "(3) 4-5 inserted `elif any((c in self.mode for c in 'wax')):` and its body",
  ]
}

test "an intact branch that changes its place is one move" {
  expect text_of(seconds([s, m, h, d]), seconds([s, h, d, m]))
    == "old  new\n4-5  8-9  seconds: moved `elif unit == 'm':`, now after `elif unit == 'd':`\n"
  expect rows_and_footer(seconds([s, m, h]), seconds([h, s, m]))
    == ["6-7 2-3 seconds: moved `elif unit == 'h':`, now before `elif unit == 's':`"]
  expect rows_and_footer(seconds([s, m, h], ""), seconds([m, h, s], ""))
    == ["2-3 6-7 seconds: moved `if unit == 's':`, now after `elif unit == 'h':`"]
}

test "a branch that was moved and edited is both" {
  expect rows_and_footer(seconds([s, m, h, d]), seconds([s, h, d, m.replace("60", "61")])) == [
    "4-5 8-9 seconds: moved `elif unit == 'm':`, now after `elif unit == 'd':`",
    "5 9 seconds: changed `60` to `61` in `return 61`",
  ]
}

test "a branch that's edited while another passes it stays in its place" {
  expect rows_and_footer(seconds([d, s, m]), seconds([s, m.replace("'m'", "'min'"), d])) == [
    "6 4 seconds: changed `'m'` to `'min'` in `elif unit == 'min':`",
    "2-3 6-7 seconds: moved `if unit == 'd':`, now after `elif unit == 'min':`",
  ]
}

test "a branch that leaves its chain doesn't take the later ones with it" {
  expect rows_and_footer(seconds([s, m, h]), seconds([s, h], "{otherwise}    if {m}")) == [
    "4-5 8-9 seconds: moved `elif unit == 'm':` from the else branch of `if unit == 's':` to function `seconds`, now after `if unit == 's':`",
  ]
}

test "branches that came or went together have an entry each" {
  expect rows_and_footer(
    "if a: pass",
    "if a: pass\nelif b: 1\nelif c: 2\nelif d: 3\nelif e: 4\nelse: 5",
  )
    == [
      "(1) 2 inserted `elif b:` and its body",
      "(1) 3 inserted `elif c:` and its body",
      "(1) 4 inserted `elif d:` and its body",
      "(1) 5 inserted `elif e:` and its body",
      "(1) 6 inserted `5` in the else branch of `elif e:`",
    ]

  expect rows_and_footer(seconds([s, m, h, d]), seconds([h])) == [
    "2-3 (1) seconds: deleted `if unit == 's':` and its body, at the head of the chain",
    "4-5 (1) seconds: deleted `elif unit == 'm':` and its body",
    "8-9 (3) seconds: deleted `elif unit == 'd':` and its body",
  ]
}

test "a branch isn't taken for an unrelated one in its place" {
  other = "f():\n        del x\n"
  expect rows_and_footer(seconds([s, m, d]), seconds([s, other, d])) == [
    "4-5 (3) seconds: deleted `elif unit == 'm':` and its body",
    "(3) 4-5 seconds: inserted `elif f():` and its body",
  ]

  expect rows_and_footer(seconds([s, m], ""), seconds([s, other], "")) == [
    "4-5 4-5 seconds: replaced `elif unit == 'm':` with `elif f():`, dropping 1 statement, adding 1 statement",
  ]
}

test "a statement next to an else's only if doesn't move its branches" {
  expect rows_and_footer(
    "if a: b\nelif c: d\nelse: e = 1",
    "if a: b\nelse:\n  e = 2\n  if c: del d\n  else: e = 1",
  ) == ["(1) 3 inserted `e = 2` in the else branch of `if a:`", "2 4 replaced `d` with `del d`"]
}

test "a branch that's written inside an else is an elif too" {
  expect rows_and_footer("if a: b\nelse: c", "if a: b\nelse:\n  if d: e\n  else: c")
    == ["(1) 3 inserted `elif d:` and its body"]
}

test "branches whose conditions were swapped or rewritten haven't moved" {
  expect rows_and_footer(
    "if f(a, b): x = 0\nelif c is d: x = 1",
    "if c is d: x = 0\nelif f(a, b): x = 1",
  )
    == [
      "1 1 replaced `f(a, b)` with `c is d` in `if c is d:`",
      "2 2 replaced `c is d` with `f(a, b)` in `elif f(a, b):`",
    ]

  expect rows_and_footer("if a: b\nelif f(g, h).i: return 1", "if a: b\nelif c is not d: return 1")
    == ["2 2 replaced `elif f(g, h).i:` with `elif c is not d:`, keeping 1 statement"]
}

test "turning an elif into a separate if is an edit" {
  expect rows_and_footer("if a == 1: b\nif c: d", "if a == 1: b\nelif c: d")[0]
    == "2 2 moved `if c:` from the top level to the else branch of `if a == 1:`"
  expect rows_and_footer("if a: b\nelif c: d", "if a: b\nif c: d")[0]
    == "2 2 moved `elif c:` from the else branch of `if a:` to the top level, now after `if a:`"
}

test "an elif that became a separate if wasn't only reformatted" {
  expect not text_of("if a: b\nelif c: d", "if a: b\nif c: d").contains("Only the layout")
}

test "an else that gains a condition is wrapped in it" {
  expect rows_and_footer("if a: b\nelse: f(c)", "if a: b\nelif d: f(c)\nelse: raise")
    == ["2 2-3 inserted `elif d:` around `f(c)`, adding 1 statement"]
  expect rows_and_footer(
    "if a: b\nelse: f(c)",
    "if a: b\nelif d:\n  if e: f(c)\n  elif g: h\nelse: raise",
  )
    == [
      "2 2-5 inserted `elif d:` around `f(c)`, adding 1 statement",
      "2 3-4 inserted `if e:` around `f(c)`, adding 2 statements",
    ]
}

// Generated chains have few conditions and bodies, so their branches are alike or even the same.
type Condition = one | two | three | flag | call
type Body = give_one | give_two | call | long | chain
data Branch { condition: Condition, body: Body }
type Branches = List<Branch> where 1 <= it.size <= 12

// The blocks that a chain is in, from the inside out.
type Block = function | attempt | repeat | choice | last_choice
type Blocks = List<Block> where it.size <= 6

// What's next to a chain. It can be a copy of either version.
type Neighbor = nothing | statement | old_copy | new_copy

data Setting { ending: Body?, above: Neighbor, below: Neighbor, blocks: Blocks }

table condition_code(condition: Condition) -> Str {
  :one   => "x == 1"
  :two   => "x == 2"
  :three => "x == 3"
  :flag  => "y"
  :call  => "check(x, y) and (not y.done)"
}

fn body_code(body: Body) -> List<Text> {
  match body {
    :give_one => ["return 1"]
    :give_two => ["return 2"]
    :call => ["print(x, y, 1)", "return 1"]
    :long => List.filled_by(12, n => "table[{n}] = load(table, {n}) + 1")
    :chain => ["if x == 1:", "  return 1", "elif x == 2:", "  return 2"]
  }
}

fn heading(branches: [Branch], at: Int) -> Text {
  "{if at == 0 { "if" } else { "elif" }} {condition_code(branches[at].condition)}:"
}

fn chain_code(branches: [Branch], ending: Body?) -> List<Text> {
  var lines = List<Text>()
  for at, branch in branches {
    lines.push(heading(branches, at))
    lines.extend(indented(body_code(branch.body)))
  }

  if ending is some(body) {
    lines.push("else:")
    lines.extend(indented(body_code(body)))
  }

  lines
}

fn neighbor_code(neighbor: Neighbor, before: [Text], after: [Text]) -> List<Text> {
  match neighbor {
    :nothing => []
    :statement => ["print(x, y, 1)"]
    :old_copy => copy before
    :new_copy => copy after
  }
}

// Two files that differ only in a chain, which starts on the same line in both. Its rows name the
// scope, as in "f.f: ".
data ChainDrafts { before: Text, after: Text, first_line: Int, scope: Text }

fn chain_drafts(before: [Branch], after: [Branch], setting: Setting) -> ChainDrafts {
  old_chain = chain_code(before, setting.ending)
  new_chain = chain_code(after, setting.ending)
  var above = neighbor_code(setting.above, old_chain, new_chain)
  var below = neighbor_code(setting.below, old_chain, new_chain)
  for block in setting.blocks {
    (opening, closing): (List<Text>, List<Text>) = match block {
      :function => (["def f(x):"], [])
      :attempt => (["try:"], ["finally: pass"])
      :repeat => (["while y:"], [])
      :choice => (["if x == 0:"], ["elif x == 1: return 1"])
      :last_choice => (["if x == 1: return 1", "elif x == 0:"], [])
    }

    above = opening + indented(above)
    below = indented(below) + closing
  }

  indent = "  ".repeat(setting.blocks.size)
  functions = setting.blocks.filter(block => block == :function).map(_ => Text("f"))
  ChainDrafts {
    before: (above + indented(old_chain, indent) + below).join("\n"),
    after: (above + indented(new_chain, indent) + below).join("\n"),
    first_line: above.size + 1,
    scope: if functions.is_empty() { "" } else { "{functions.join(".")}: " },
  }
}

// An `else` that holds only a chain adds that chain's branches to those that are written before it.
fn all_branches(written: [Branch], ending: Body?) -> List<Branch> {
  var branches = copy written
  if ending == :chain {
    branches.push(Branch { condition: :one, body: :give_one })
    branches.push(Branch { condition: :two, body: :give_two })
  }

  branches
}

// Returns the first and last lines of one of those.
fn lines_of(written: [Branch], ending: Body?, at: Int, first_line: Int) -> (Int, Int) {
  branches = all_branches(written, ending)
  first = first_line + chain_code(branches[..at], none).size + Int(at >= written.size)
  (first, first + body_code(branches[at].body).size)
}

fn without(branches: [Branch], at: Int) -> List<Branch> { branches[..at] + branches[at + 1..] }

test "adding or removing any branch of any chain is one entry, with that branch's lines" (
  shorter: Branches,
  extra: Branch,
  place: u8,
  setting: Setting,
) {
  var longer: List<Branch> = shorter
  longer.insert(Int(place) % (shorter.size + 1), extra)
  files = chain_drafts(shorter, longer, setting)

  // Of several branches in a row that are the same, any could be the new one.
  var accounts = List<(List<Text>, List<Text>)>()
  branches = all_branches(longer, setting.ending)
  for at in 0..branches.size {
    if without(branches, at) != all_branches(shorter, setting.ending) { continue }
    (first, last) = lines_of(longer, setting.ending, at, files.first_line)
    line = if at == 0 {
      max(1, first - 1)
    } else {
      lines_of(shorter, setting.ending, at - 1, files.first_line).1
    }

    follows = "({line})"
    position = if at == 0 { ", at the head of the chain" } else { "" }
    branch = "`{heading(branches, at)}` and its body{position}"
    accounts.push(
      (
        ["{follows} {first}-{last} {files.scope}inserted {branch}"],
        ["{first}-{last} {follows} {files.scope}deleted {branch}"],
      )
    )
  }

  expect accounts.has(
    (rows_and_footer(files.before, files.after), rows_and_footer(files.after, files.before))
  )
}

test "moving any branch of any chain is one entry, with that branch's lines" (
  others: Branches,
  moved: Branch,
  places: (u8, u8),
  ending: Body?,
  blocks: Blocks,
) {
  var before: List<Branch> = others, after: List<Branch> = others
  before.insert(Int(places.0) % (others.size + 1), moved)
  after.insert(Int(places.1) % (others.size + 1), moved)
  files =
    chain_drafts(before, after, Setting { ending, above: :statement, below: :nothing, blocks })

  // Another branch's move can come to the same thing.
  var accounts = List<List<Text>>()
  old_branches = all_branches(before, ending)
  new_branches = all_branches(after, ending)
  for from, branch in old_branches {
    for to in 0..new_branches.size {
      if branch != new_branches[to] or without(old_branches, from) != without(new_branches, to) {
        continue
      }

      (old_first, old_last) = lines_of(before, ending, from, files.first_line)
      (new_first, new_last) = lines_of(after, ending, to, files.first_line)
      lines = "{old_first}-{old_last} {new_first}-{new_last}"
      neighbor = if to == 0 {
        "before `{heading(new_branches, 1)}`"
      } else {
        "after `{heading(new_branches, to - 1)}`"
      }

      accounts.push(["{lines} {files.scope}moved `{heading(old_branches, from)}`, now {neighbor}"])
    }
  }

  expect before == after or accounts.has(rows_and_footer(files.before, files.after))
}

test "splitting a chain anywhere, or joining two, reformats nothing" (
  first: Branches,
  second: Branches,
  has_else: Bool,
) {
  ending: Body? = if has_else { :give_one } else { none }
  joined = chain_code(first + second, ending).join("\n")
  split = (chain_code(first, none) + chain_code(second, ending)).join("\n")
  for text in [text_of(joined, split), text_of(split, joined)] {
    expect not text.contains("Only the layout")
  }
}

test "a function's one new branch is one entry, whatever its chain, beside another edit" (
  shorter: Branches,
  extra: Branch,
  place: u8,
  setting: Setting,
) {
  var longer: List<Branch> = shorter
  longer.insert(Int(place) % (shorter.size + 1), extra)
  files = chain_drafts(shorter, longer, setting)
  before = "def g():\n  {files.before.replace("\n", "\n  ")}\n"
  after = "def g():\n  {files.after.replace("\n", "\n  ")}\n"
  listed = rows_and_footer("{before}z = 1", "{after}z = 2")
  expect listed.size == 2 and listed[..1] == rows_and_footer(before, after)
}

// Another edit in a branch's function.
type Touch = nothing | number | statement | argument | replacement

fn can_touch(line: Str, touch: Touch) -> Bool {
  code = line.trim()
  match touch {
    :nothing => true
    :number => code.contains(" 1")
    :statement => not code.starts_with("el") and not code.starts_with("finally")
    :argument => code.starts_with("print") or code.starts_with("def")
    :replacement => code.starts_with("return")
  }
}

// Edits a drawn line, unless it's one of those to spare. What it writes always has a 7.
fn touched(source: Str, touch: Touch, drawn: u8, spared: (Int, Int) = (0, 0)) -> Text {
  var lines = source.lines().map(line => Text(line))
  choices = List.filled_by(lines.size, at => at).filter(at => {
    can_touch(lines[at], touch) and not spared.0 <= at + 1 <= spared.1
  })

  if choices.is_empty() { return source }
  at = choices[Int(drawn) % choices.size]
  line = lines[at]
  lines[at] = match touch {
    :nothing => line
    :number => {
      (start, rest) = line.cut_text(" 1")
      "{start} 7{rest else ""}"
    }
    :statement => "{margin(line)}del z[7]\n{line}"
    :argument => line.replace(")", ", z=7)")
    :replacement => "{margin(line)}del z[7]"
  }

  lines.join("\n")
}

// Returns a file without the branch on these lines, which are written as in "4-5".
fn without_lines(source: Str, range: Str) -> Text {
  (start, end) = range.cut('-')
  first = start.to_int() else panic("it's a number")
  last = (end else start).to_int() else panic("it's a number")
  var lines = source.lines().map(line => Text(line))
  if lines[first - 1].trim().starts_with("if") { lines[last] = lines[last].replace("elif", "if") }
  lines.remove_range(first - 1, last)
  lines.join("\n")
}

// An `if` in an `else` gives the same line as an `elif`.
fn code_lines(source: Str) -> List<Text> {
  source.lines()
    .filter(line => line.trim() != "else:")
    .map(line => line.trim().replace("elif", "if"))
}

// Counts the lines from the first that differs to the last, in the version that has more.
fn differing_lines(before: Str, after: Str) -> Size {
  var olds = code_lines(before), news = code_lines(after)
  for _ in 0..2 {
    while not olds.is_empty() and olds.last() == news.last() {
      _ = olds.pop()
      _ = news.pop()
    }

    olds.reverse()
    news.reverse()
  }

  max(olds.size, news.size)
}

fn in_function(code: Str) -> Text { "def outer():\n  {code.replace("\n", "\n  ")}\n" }

test "a branch is one entry beside a rename and another edit in its function" (
  shorter: Branches,
  extra: Branch,
  place: u8,
  setting: Setting,
  touch: Touch,
  drawn: u8,
  is_in_longer: Bool,
  is_renamed: Bool,
) {
  at = Int(place) % (shorter.size + 1)
  var longer: List<Branch> = shorter
  longer.insert(at, extra)
  files = chain_drafts(shorter, longer, setting)
  var short = files.before, long = files.after
  if is_in_longer {
    long = touched(long, touch, drawn, lines_of(longer, setting.ending, at, files.first_line))
  } else {
    short = touched(short, touch, drawn)
  }

  if is_renamed { long = long.replace("x", "q") }

  // These two edits keep the function from being all that changed in the file.
  old_ending = "a = 1\nb = 1"
  new_ending = "a = 2\nb = 3"
  short = in_function(short)
  long = in_function(long)
  for (verb, column, listed) in [
    ("inserted", 1, rows_and_footer(short + old_ending, long + new_ending)),
    ("deleted", 0, rows_and_footer(long + new_ending, short + old_ending)),
  ] {
    // If the `else` lost a statement that the new last branch has, that gained a condition.
    if listed.any(row => row.contains("{verb} `elif") and row.contains(" around `return")) {
      expect touch == :replacement and is_in_longer and setting.ending is not none

      // If that statement is in an `if` inside the branch, the `if` has its own row.
      inner = listed.count(row => row.contains("{verb} `if") and row.contains(" around `return"))
      expect inner <= 1 and listed.count(row => not row.contains("`q`")) <= 4 + inner
      continue
    }

    branches = listed.filter(row => row.contains("{verb} `") and row.contains("` and its body"))
    expect branches.size == 1

    // Without that branch, at most one line differs apart from the rename. Each has its entry.
    rest = without_lines(long, branches[0].words().list()[column])
    edited = differing_lines(short, rest.replace("q", "x"))
    expect edited <= 1 and listed.size == 3 + edited + Int(rest.contains("q"))
  }
}

// With more edits than that, branches are paired by their likeness.
type BranchFate = intact | new_condition | new_value | new_statement
type BranchFates = List<BranchFate> where 1 <= it.size <= 8

fn numbered_branch(number: Int, fate: BranchFate) -> Text {
  key = if fate == :new_condition { "other{number}" } else { "key{number}" }
  value = if fate == :new_value { 100 + number } else { number }
  added = if fate == :new_statement { "        del cache[{number}]\n" } else { "" }
  "unit == '{key}':\n        log({number}, unit)\n{added}        return {value}\n"
}

test "a branch is one entry, with its own lines, however many of the others were edited" (
  fates: BranchFates,
  place: u8,
  has_else: Bool,
) {
  at = Int(place) % (fates.size + 1)
  old_branches = List.filled_by(fates.size, number => numbered_branch(number, :intact))
  var new_branches = List.filled_by(fates.size, number => numbered_branch(number, fates[number]))
  new_branches.insert(at, numbered_branch(99, :intact))
  ending = if has_else { otherwise } else { "" }
  short = seconds(old_branches.map(code => code[..]), ending)
  long = seconds(new_branches.map(code => code[..]), ending)

  first = 2 + 3 * at + fates[..at].count(fate => fate == :new_statement)
  lines = "{first}-{first + 2}"
  follows = "({1 + 3 * at})"
  branch = if at == 0 {
    "`if unit == 'key99':` and its body, at the head of the chain"
  } else {
    "`elif unit == 'key99':` and its body"
  }

  for (listed, row) in [
    (rows_and_footer(short, long), "{follows} {lines} seconds: inserted {branch}"),
    (rows_and_footer(long, short), "{lines} {follows} seconds: deleted {branch}"),
  ] {
    expect listed.has(row) and listed.size == 1 + fates.count(fate => fate != :intact)
  }
}

test "of two branches that are the same, the first can be edited" {
  expect rows_and_footer(seconds([s, s, m]), seconds([s.replace("1", "2"), s, m]))
    == ["3 3 seconds: changed `1` to `2` in `return 2`"]
}

// How many terms a branch's condition and its statement each gain.
type Terms = Int where 0 <= it <= 6
type Growth = List<(Terms, Terms)> where 1 <= it.size <= 4

fn grown_chain(growth: Growth, is_grown: Bool) -> Text {
  var branches = List<Text>()
  for at, (in_condition, in_body) in growth {
    condition = " or self.mode".repeat(if is_grown { in_condition } else { 0 })
    value = " + self.mode".repeat(if is_grown { in_body } else { 0 })
    branches.push("key{at} in self.mode{condition}:\n    return value{at}{value}\n")
  }

  "if ready:\n  if {branches.join("  elif ")}  else:\n    log(self.mode, 'bad mode %r' % name)\n"
}

test "however a chain's branches grow, no row mentions the if around it" (growth: Growth) {
  (short, long) = (grown_chain(growth, false), grown_chain(growth, true))
  for row in rows_and_footer(short, long) + rows_and_footer(long, short) {
    expect not row.contains("ready")
  }
}

test "a rename, a new branch and a changed value in one function have a row each" {
  before = "def f(x):\n    if x == 1:\n        return 10\n    elif x == 2:\n        return 20\n    return 0\n"
  after = "def f(n):\n    if n == 1:\n        return 10\n    elif n == 3:\n        return 30\n    elif n == 2:\n        return 20\n    return 5\n"
  expect text_of(before, after) == """
    old  new
    1    1    f: renamed `x` to `n` in 3 places (old lines 1-2, 4; new lines 1-2, 6)
    (3)  4-5  f: inserted `elif n == 3:` and its body
    6    8    f: changed `0` to `5` in `return 5`

    """
}
