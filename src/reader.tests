// Reads printed rows as a reviewer would, and finds what they should say in a program's text. It
// never looks at a tree or an edit, so that it can't share a mistake with the code that it checks.
import ./helpers { margin }
import ./programs { is_docstring }

// A row of the table. A line in parentheses is a cell with no lines.
pub data Row { before: List<Int>, after: List<Int>, verb: Text, quotes: List<Text>, sentence: Text }

// Reads "3", "3-5" or "3, 7-9".
pub fn numbers(ranges: Str) -> List<Int> {
  ranges.split_text(", ").list().flat_map(part => {
    (start, end) = part.cut('-')
    first = start.to_int() else panic("{part} isn't a range")
    last = (end else start).to_int() else panic("{part} isn't a range")
    List.filled_by(last - first + 1, offset => first + offset)
  })
}

pub fn Row.new(text: Str) -> Row {
  words = text.words().list()
  start = if words[2].ends_with(":") { 3 } else { 2 }
  sentence = words[start..].join(" ")
  pieces = sentence.split('`').list()
  Row {
    before: if words[0].starts_with("(") { [] } else { numbers(words[0]) },
    after: if words[1].starts_with("(") { [] } else { numbers(words[1]) },
    verb: words[start],
    quotes: List.filled_by(pieces.size / 2, at => Text(pieces[2 * at + 1])),
    sentence,
  }
}

// Writes some lines as a row does.
pub fn range(first: Int, size: Int) -> Text {
  if size == 1 { "{first}" } else { "{first}-{first + size - 1}" }
}

// Returns the headings of the blocks around a line, from the outside in.
pub fn headings_above(lines: [Str], at: Int) -> List<Text> {
  var headings = List<Text>(), depth = margin(lines[at]).size
  for line in reverse lines[..at] {
    if margin(line).size < depth {
      headings.insert(0, line.trim())
      depth = margin(line).size
    }
  }

  headings
}

// As in "a.b: ".
pub fn scope_at(lines: [Str], at: Int) -> Text {
  names = headings_above(lines, at).filter_map(heading => {
    rest = try (heading.strip_prefix("def ") else heading.strip_prefix("class "))
    Text(rest.cut(':').0.cut('(').0)
  })

  if names.is_empty() { "" } else { "{names.join(".")}: " }
}

// Whether quoted code starts on the first of these lines, or below their decorators.
fn starts_on(source: Str, cell: [Int], quote: Str) -> Bool {
  lines = source.lines()
  wanted = if is_docstring(quote) { "Runs." } else { quote.trim_prefix("el") }
  for number in cell {
    line = lines[number - 1]
    if line.contains(wanted) { return true }
    if not line.contains("@") { break }
  }

  false
}

pub fn quotes_its_lines(row: Row, before: Str, after: Str) -> Bool {
  is_in_old = starts_on(before, row.before, row.quotes[0])
  is_around = row.sentence.contains(" around ")
  match row.verb {
    "inserted" => starts_on(after, row.after, row.quotes[0]) and row.before.is_empty() != is_around
    "deleted" => is_in_old and row.after.is_empty() != is_around
    "moved" => is_in_old and not row.after.is_empty()
    else => is_in_old and starts_on(after, row.after, row.quotes[1])
  }
}

pub fn is_self_replacement(row: Row) -> Bool {
  row.verb == "replaced"
    and row.quotes[0].ends_with(":")
    and row.quotes[0].trim_prefix("el") == row.quotes[1].trim_prefix("el")
}

// Returns the lines that aren't named, without what only says which block they're in.
pub fn other_lines(source: Str, named: Set<Int>) -> List<Text> {
  var others = List<Text>()
  for at, line in source.lines() {
    code = line.trim().trim_prefix("el")
    if not named.has(at + 1) and code is not ("se:" | "finally:") and not code.starts_with("#") {
      others.push(code)
    }
  }

  others
}

// Returns each row with its section's heading. Each other file of a rename makes a row of its own.
pub fn placed_rows(rows: [Text]) -> List<(Text, Text)> {
  var placed = List<(Text, Text)>(), heading = ""
  for row in rows {
    if row.starts_with("=== ") {
      heading = row
    } else if not row.starts_with("No edits") and not row.starts_with("Only the layout") {
      for clause in row.split_text("; also in ") {
        placed.push((heading, clause.cut_text("; but ").0))
      }
    }
  }

  placed
}
