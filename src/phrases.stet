// The words with which a report refers to the nodes of one version.
import printf
import ./syntax { Syntax }
import ./tree { FileIndex, Id, Tree, root }

// These count bytes.
const max_quote_size = 72
const context_size = 20

// How many ranges of lines to list for a rename.
const max_ranges = 10

// A path can't end a line early, or control the terminal.
pub type ShownPath = Text where not it.has('\n')

pub fn shown_path(path: Str) -> ShownPath { printf.replace_control_chars(path) }

// It has a Syntax for each of the tree's files, and if they're in a folder, a path.
pub data Source { syntaxes: [Syntax], tree: read Tree, partners: [Id?], paths: List<ShownPath> }

fn is_short(code: Str) -> Bool { code.size <= max_quote_size }

pub fn quote(code: Str) -> Text {
  if is_short(code) { "`{code}`" } else { "`{code.first_bytes(max_quote_size)}…`" }
}

// Quotes two pieces of code. If either is long, that's just the part where they differ.
pub fn contrast(before: Str, after: Str) -> (Text, Text) {
  if is_short(before) and is_short(after) { return (quote(before), quote(after)) }

  prefix = before.common_prefix(after)
  suffix = before[prefix.size..].common_suffix(after[prefix.size..])
  head = prefix.size - prefix.last_bytes(context_size).size
  tail = suffix.size - suffix.first_bytes(context_size).size
  (quote(without_ends(before, head, tail)), quote(without_ends(after, head, tail)))
}

fn without_ends(code: Str, head: Int, tail: Int) -> Text {
  "{if head > 0 { "…" } else { "" }}{code[head..code.size - tail]}{if tail > 0 { "…" } else { "" }}"
}

// What to call a node where its code alone wouldn't say what it is.
table noun(kind: Str, field: Str) -> Str? {
  "FunctionDef" | _                    => "function"
  "ClassDef"    | _                    => "class"
  "Parameter"   | "posonlyargs"        => "positional-only parameter"
  "Parameter"   | "kwonlyargs"         => "keyword-only parameter"
  "Parameter"   | "vararg"             => "* parameter"
  "Parameter"   | "kwarg"              => "** parameter"
  "Parameter"   | _                    => "parameter"
  _             | "args" or "keywords" => "argument"
  _             | "bases"              => "base class"
  _             | "decorator_list"     => "decorator"
  _             | "returns"            => "return type"
  _             | "annotation"         => "annotation"
  _             | "default"            => "default"
  _             | "asname"             => "alias"
  _             | _                    => none
}

// What to call a field. The others go by their names in the ast module.
fn part_name(kind: Str, field: Str) -> Text {
  match field {
    "orelse" => "else branch"
    "finalbody" => "finally branch"
    "test" => "condition"
    "left" | "right" => "{field} side"
    "comparators" => "right side"
    "func" => "function"
    "iter" => "iterable"
    "elts" => "items"
    else => if kind == "Parameter" or field == "args" {
      "{noun(kind, field) else field}s"
    } else {
      field
    }
  }
}

fn Source.syntax(self, id: Id) -> read Syntax { @syntaxes[@tree.file_of(id)] }

pub fn Source.code(self, id: Id) -> Text { @syntax(id).code(@tree.id_in_file(id)) }

pub fn Source.whole_code(self, id: Id) -> Text { @syntax(id).whole_code(@tree.id_in_file(id)) }

pub fn Source.spelling(self, id: Id) -> Text { @syntax(id).spelling(@tree.id_in_file(id)) }

// Returns the code of a node that came or went, as in "sorted(…, key=len)". A long part that both
// versions have is left out, so that there's room to quote the rest.
pub fn Source.outline(self, id: Id) -> Text {
  code = @whole_code(id)
  if is_short(code) { return code }

  parts = List.filled_by(@tree.heading_end(id) - id, offset => id + offset)
  largest = parts
      .filter(part => @partners[part] is not none)
      .max_by(part => @tree.subtree_size(part))
    else return code
  shared = @whole_code(largest)
  if shared.size > max_quote_size / 2 { code.replace(shared, "…") } else { code }
}

// As in "function `parse`", "argument `1`" or "`x = 1`".
pub fn Source.name(self, id: Id) -> Text {
  if @tree.is_module(id) { return "the top level" }

  row = @tree.row(id)
  quoted = quote(if @tree.category(id) == :definition { row.value } else { @code(id) })
  if noun(row.kind, row.field) is some(word) { "{word} {quoted}" } else { quoted }
}

// A branch that's written as an `if` inside an `else` is an `elif` like any other.
pub fn Source.branch_name(self, id: Id) -> Text {
  quote("{if @tree.is_elif(id) { "el" } else { "" }}{@code(id).trim_prefix("el")}")
}

// Names one node, or a run of siblings, as in "5 statements (`a = 1` to `e = 5`)".
pub fn Source.run_name(self, ids: [Id]) -> Text {
  if ids is [only] { return @name(only) }

  word = if @tree.is_statement(ids[0]) { "statements" } else { "items" }
  "{ids.size} {word} ({@name(ids[0])} to {@name(ids[ids.size - 1])})"
}

// As in "class `Reader`" or "the else branch of `if done:`".
pub fn Source.place(self, id: Id) -> Text {
  row = @tree.row(id)
  parent = @name(@tree.parent(id))
  if row.field == "body" { parent } else { "the {part_name(row.kind, row.field)} of {parent}" }
}

// Returns as much of the statement around a node as is short enough to quote, as in " in `f(1)`".
// It's empty if that says no more than what's been shown, or if that's long enough to recognize.
pub fn Source.context(self, id: Id, shown: Str) -> Text {
  if shown.size > max_quote_size / 2 { return "" }

  var context: Text = shown, at = id
  while @tree.category(at) != :definition {
    code = @code(at)
    if not is_short(code) { break }
    context = code
    if @tree.is_statement(at) { break }
    at = @tree.parent(at)
  }

  if context == shown { "" } else { " in {quote(context)}" }
}

// Returns the dotted name of the definition that the nodes are inside, or "" at the top level.
pub fn Source.scope(self, ids: [Id]) -> Text {
  var names = List<Text>(), at = @tree.common_scope(ids)
  while at != root {
    names.push(@tree.row(at).value)
    at = @tree.enclosing_definition(at)
  }

  names.reversed().join(".")
}

// Returns the runs of lines on which these nodes' names are written.
fn Source.name_runs(self, ids: [Id]) -> List<(Int, Int)> {
  var runs = List<(Int, Int)>()
  for line in ids.map(id => @tree.nodes[id].name_line).sorted() {
    if edit runs.last() is some(run) and line <= run.1 + 1 {
      run.1 = line
    } else {
      runs.push((line, line))
    }
  }

  runs
}

// Says where these nodes' names are written, as in "lines 3, 7-9, util.py:2". Lines in any file but
// `own` come last, and start with its path.
pub fn Source.name_lines(self, ids: [Id], own: FileIndex) -> Text {
  by_file = ids.group_by(id => @tree.file_of(id))
  var ranges = List<Text>(), line_count = 0
  for file in by_file.keys().sorted_by(file => if file == own { "" } else { @paths[file][..] }) {
    prefix: Text = if file == own { "" } else { "{@paths[file]}:" }
    for (first, last) in @name_runs(by_file[file]) {
      ranges.push(prefix + range_text(first, last))
      line_count += last - first + 1
    }
  }

  word = if line_count == 1 { "line" } else { "lines" }
  if ranges.size > max_ranges {
    ranges.remove_range(max_ranges - 1, ranges.size - 1)
    ranges.insert(max_ranges - 1, "…")
  }

  "{word} {ranges.join(", ")}"
}

pub fn range_text(first: Int, last: Int) -> Text {
  if first == last { "{first}" } else { "{first}-{last}" }
}

expect contrast("a + b", "a - b") == ("`a + b`", "`a - b`")

expect contrast("{"é".repeat(50)}1{"z".repeat(50)}", "{"é".repeat(50)}22{"z".repeat(50)}")
  == ("`…{"é".repeat(10)}1{"z".repeat(20)}…`", "`…{"é".repeat(10)}22{"z".repeat(20)}…`")
