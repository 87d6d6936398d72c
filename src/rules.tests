// Tries the rules in NOTES.md on generated programs. Those have few names and kinds of statement,
// so they're full of the copies and near copies that mislead a matcher.
import ./account
import ./compare
import ./edits
import ./entries { Entry }
import ./helpers { versions_of }
import ./matcher
import ./syntax { Syntax }
import ./versions { Versions }

type Name = a | b | c

type Line =
  | assign(Name, Name)
  | call(Name, Name, u8)
  | table_row(Name, Name)
  | give(Name)
  | open_if(Name)
  | open_elif(Name)  // these two are `pass` unless they're in a branch's body
  | open_else
  | open_loop(Name, Name)
  | open_function(Name, Name)
  | open_class(Name)
  | close

// `gap` goes wherever Python allows a space.
data Layout { indent: Text = "  ", gap: Text = "", ending: Text = "\n" }

fn code_of(line: Line, gap: Str) -> Text {
  match line {
    :assign(x, y) => "{x.name}{gap}={gap}{y.name}{gap}+{gap}1"
    :call(f, x, n) => "{f.name}.run({gap}{x.name},{gap}size={n % 3})"
    :table_row(x, y) =>
      "{x.name} = \{'k':{gap}[{y.name}, 1, 2], {x.name}:{gap}({y.name} * 2, f'\{{x.name}}')}"
    :give(x) => "return {gap}{x.name}"
    :open_if(x) => "if {x.name}{gap}>{gap}0:"
    :open_elif(x) => "elif {x.name}{gap}>{gap}0:"
    :open_else => "else{gap}:"
    :open_loop(x, y) => "for {x.name} in {gap}{y.name}:"
    :open_function(f, x) => "def {f.name}({gap}{x.name}):"
    :open_class(k) => "class {k.name}{gap}:"
    :close => "pass"
  }
}

// Every block ends with a `pass`, so none is empty.
fn program(lines: [Line], layout: Layout = Layout {}, margin: Size = 0) -> Text {
  var text = "", open = List<Line>()
  for line in lines {
    if line is :open_elif(_) | :open_else {
      text += layout.indent.repeat(margin + open.size) + "pass" + layout.ending
      if open.last() is not some(:open_if(_) | :open_elif(_)) { continue }
      _ = open.pop()
    }

    text += layout.indent.repeat(margin + open.size) + code_of(line, layout.gap) + layout.ending
    if line == :close { _ = open.pop() }
    if code_of(line, "").ends_with(":") { open.push(line) }
  }

  text + layout.indent.repeat(margin + open.size) + "pass" + layout.ending
}

fn account_of(versions: Versions) -> List<Entry> {
  account.account_for(versions, matcher.match_trees(versions))
}

fn summary_of(before: Str, after: Str) -> compare.Summary {
  compare.summarize(Syntax.parse(before), Syntax.parse(after))
}

type Fate = kept | removed | added
type Script = List<(Fate, Line)> where it.size <= 50

fn drafts(script: Script) -> (Text, Text) {
  (
    program(script.filter(((fate, _)) => fate != :added).map(((_, line)) => line)),
    program(script.filter(((fate, _)) => fate != :removed).map(((_, line)) => line)),
  )
}

type Lines = List<Line> where it.size <= 20

test "the listed edits give the new tree, and each has its line in the report" (script: Script) {
  (before, after) = drafts(script)
  versions = versions_of(before, after)
  listed = account_of(versions)
  expect edits.apply(versions.before, listed.flat_map(entry => entry.edits))
    == versions.after.rows()

  summary = summary_of(before, after)
  expect summary.has_edits == (before != after)
  expect summary.text.cut_text("\n\n").0.lines().size == 1 + listed.size
}

test "entries are in source order, and point to lines that both versions have" (script: Script) {
  (before, after) = drafts(script)
  listed = account_of(versions_of(before, after))
  expect listed.is_sorted_by(entry => entry.after.lines.first)
  for entry in listed {
    expect entry.before.lines.last <= before.lines().size
      and entry.after.lines.last <= after.lines().size
  }
}

test "layout and comments make no edits" (lines: Lines) {
  layout = Layout { indent: "\t", gap: " ", ending: "  # note\r\n\r\n" }
  expect not summary_of(program(lines), program(lines, layout)).has_edits
}

test "a function that's moved among others is one move" (bodies: [Lines; 4], from: u8, to: u8) {
  var functions = List<Text>()
  for index, body in bodies {
    functions.push("def f{index}():\n" + program(body, margin: 1))
  }

  before = functions.join("")
  function = functions.remove(from % 4)
  functions.insert(to % 4, function)

  versions = versions_of(before, functions.join(""))
  listed = account_of(versions)
  expect listed.size == Int(from % 4 != to % 4)
  for entry in listed {
    expect entry.action == :reordered
      and versions.before.category(entry.before.nodes[0]) == :definition
  }
}

test "a function that's moved into a class is a move, whatever else changed" (
  script: Script,
  body: Lines,
) {
  (before, after) = drafts(script)
  versions = versions_of(
    "def f():\n{program(body, margin: 1)}{before}",
    "{after}class K:\n  def f():\n{program(body, margin: 2)}",
  )

  // The function is node 1, and its move is the only edit of any node in it.
  touching = account_of(versions).filter(entry => {
    entry.edits.any(
      step => step is :delete(id) | :move(id, _) | :change(id, _)
        and 1 <= id < versions.before.end(1)
    )
  })

  expect touching.map(entry => (entry.action, entry.before.nodes)) == [(:moved, [1])]
}

test "a rename is one entry" (lines: Lines) {
  // Only the name `c` and the word `class` have that letter.
  before = program(lines).replace("class", "CLASS")
  versions = versions_of(
    before.replace("CLASS", "class"),
    before.replace("c", "count").replace("CLASS", "class"),
  )

  expect account_of(versions).size == Int(before.contains("c"))
}
