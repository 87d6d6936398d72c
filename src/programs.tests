// Generated Python programs. They have few names and kinds of statement, so they're full of the
// copies and near copies that mislead a matcher.
import ./helpers { margin }

pub type Name = a | b | c

// A clause that can't follow the open block is `pass`, and so is a docstring that wouldn't be one.
pub type Line =
  | assign(Name, Name)
  | call(Name, Name, u8)
  | table_row(Name, Name)
  | give(Name)
  | docstring(Bool)
  | decorator(Name)  // goes on the next definition
  | open_if(Name)
  | open_elif(Name)
  | open_else
  | open_loop(Name, Name)
  | open_try
  | open_except(Name)
  | open_finally
  | open_function(Name, Name, has_docstring: Bool)
  | open_class(Name)
  | close

pub type Lines = List<Line> where it.size <= 20

// By default, each line of code is as `ast.unparse` writes it.
pub data Style {
  indent: Text = "  ",
  gap: Text = "",  // goes wherever Python allows a space
  ending: Text = "\n",
  last_name: Text = "c",
  prefix: Text = "",  // goes before every name
}

fn Style.name(self, name: Name) -> Text {
  @prefix + (if name == :c { @last_name } else { name.name })
}

fn Style.code(self, line: Line, indent: Str) -> Text {
  gap = @gap
  match line {
    :assign(x, y) => "{@name(x)} {gap}= {gap}{@name(y)} {gap}+ {gap}1"
    :call(f, x, n) => "{@name(f)}.run({gap}{@name(x)}, {gap}size={n % 3})"
    :table_row(x, y) => "{@name(x)} = \{'k': {gap}[{@name(y)}, 1, 2], {@name(x)}: {gap}({@name(y)} * 2, f'\{{@name(x)}}')}"
    :give(x) => "return {gap}{@name(x)}"
    :docstring(is_long) => if is_long {
      "'''{gap}Runs.{gap}\n{indent}Twice.{gap}'''"
    } else {
      "'{gap}Runs.'"
    }
    :decorator(x) => "@{gap}{@name(x)}.wrap"
    :open_if(x) => "if {@name(x)} {gap}> {gap}0:"
    :open_elif(x) => "elif {@name(x)} {gap}> {gap}0:"
    :open_else => "else{gap}:"
    :open_loop(x, y) => "for {@name(x)} in {gap}{@name(y)}:"
    :open_try => "try{gap}:"
    :open_except(x) => "except {gap}{@name(x)}.Error:"
    :open_finally => "finally{gap}:"
    :open_function(f, x, _) => "def {@name(f)}({gap}{@name(x)}):"
    :open_class(k) => "class {@name(k)}{gap}:"
    :close => "pass"
  }
}

fn can_follow(clause: Line, block: Line?) -> Bool {
  match clause {
    :open_elif(_) => block is some(:open_if(_) | :open_elif(_))
    :open_else => block is some(:open_if(_) | :open_elif(_) | :open_loop(_, _) | :open_except(_))
    else => block is some(:open_try | :open_except(_))
  }
}

type Writer {
  style: Style,
  depth: Size,
  text: Text = "",
  open: List<Line> = [],
  decorators: List<Line> = [],
  allows_docstring: Bool = true,
}

fn Writer.write(edit self, line: Line) {
  indent = @style.indent.repeat(@depth + @open.size)
  @text += indent + @style.code(line, indent) + @style.ending
  @allows_docstring = line is :open_function(_, _, _) | :open_class(_)
  if Style {}.code(line, "").ends_with(":") { @open.push(line) }
}

fn Writer.add(edit self, line: Line) {
  match line {
    :decorator(_) => @decorators.push(line)
    :docstring(_) => @write(if @allows_docstring { line } else { :close })
    :open_function(_, _, _) | :open_class(_) => {
      for decorator in replace(edit @decorators, []) { @write(decorator) }
      @write(line)
      if line is :open_function(_, _, true) { @write(:docstring(true)) }
    }
    :open_elif(_) | :open_else | :open_except(_) | :open_finally => {
      @write(:close)
      if can_follow(line, @open.last()) {
        _ = @open.pop()
        @write(line)
      }
    }
    :close => {
      if @open.last() == :open_try { @add(:open_finally) }
      @write(line)
      _ = @open.pop()
    }
    else => @write(line)
  }
}

// No block is empty, since each ends with a `pass` or with a block that does.
pub fn program(lines: [Line], style: Style = Style {}, depth: Size = 0) -> Text {
  var writer = Writer { style, depth }
  for line in lines { writer.add(line) }
  writer.add(:close)
  while writer.open.has(:open_try) { writer.add(:close) }
  writer.text
}

// This goes above the new version, so that its lines can't be taken for the old one's.
pub const banner = "# One\n# Two\n# Three\n"
pub const banner_size = 3

pub fn is_docstring(line: Str) -> Bool { line.contains("Runs.") or line.contains("Twice.") }

// Picks a line that's a whole statement. There's always a `pass`.
pub fn pick_statement(lines: [Str], drawn: u8) -> Int {
  simple = List.filled_by(lines.size, at => at).filter(at => {
    not lines[at].ends_with(":") and not lines[at].contains("@") and not is_docstring(lines[at])
  })

  simple[Int(drawn) % simple.size]
}

// Returns a program with this code above one of its lines, and in the same block.
pub fn with_code(lines: [Str], at: Int, code: Str) -> Text {
  added = code.lines().map(line => "{margin(lines[at])}{line}")
  (lines[..at].map(line => Text(line)) + added + lines[at..].map(line => Text(line))).join("\n")
}

pub type Fate = kept | removed | added
pub type Script = List<(Fate, Line)> where it.size <= 50

// Returns an old and a new version.
pub fn drafts(script: Script, style: Style = Style {}) -> (Text, Text) {
  (
    program(script.filter(((fate, _)) => fate != :added).map(((_, line)) => line), style),
    program(script.filter(((fate, _)) => fate != :removed).map(((_, line)) => line), style),
  )
}

pub type FileName = p | q | r | s
pub type PieceKind = function | class | statements
pub type ShortScript = List<(Fate, Line)> where it.size <= 5

// Some top-level code, and the file that it's in before and after.
pub data Piece {
  kind: PieceKind,
  name: Name,
  body: ShortScript,
  is_edited: Bool,
  from: FileName?,
  to: FileName?,
}

pub type Pieces = List<Piece> where it.size <= 10

fn Piece.code(self, left_out: Fate, style: Style) -> Text {
  lines = @body.filter(((fate, _)) => not @is_edited or fate != left_out).map(((_, line)) => line)
  match @kind {
    :function => "def {style.name(@name)}():\n{program(lines, style, depth: 1)}"
    :class => "class {style.name(@name)}:\n{program(lines, style, depth: 1)}"
    :statements => program(lines, style)
  }
}

// Returns an old and a new folder, as maps from paths to sources. The new one may have `d` for `c`.
pub fn folder_drafts(pieces: [Piece], is_renamed: Bool) -> (Map<Text, Text>, Map<Text, Text>) {
  var before = Map<Text, Text>(), after = Map<Text, Text>()
  style = Style { last_name: if is_renamed { "d" } else { "c" } }
  for piece in pieces {
    if piece.from is some(file) {
      before.get_or_insert("{file.name}.py", "") += piece.code(:added, Style {})
    }

    if piece.to is some(file) {
      after.get_or_insert("{file.name}.py", "") += piece.code(:removed, style)
    }
  }

  (before, after)
}

pub fn files_of(folder: Map<Text, Text>) -> List<(Text, Text)> {
  folder.map((path, source) => (path, source))
}
