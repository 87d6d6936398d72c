// Holds the words and lines of printed rows against the text of generated programs.
import ./helpers { folder_rows, folder_summary, rows }
import ./programs {
  FileName, Lines, Pieces, Script, banner, banner_size, drafts, files_of, folder_drafts,
  pick_statement, program, with_code,
}
import ./reader {
  Row, headings_above, numbers, other_lines, placed_rows, quotes_its_lines, range, scope_at,
}

table Addition | code: Str                                | words: Str {
  statement    | "del z"                                  | "`del z`"
  call         | "z(\n  0,\n)"                            | "`z(0)`"
  attempt      | "try:\n  del z\nfinally:\n  del y"       | "`try:` and its body"
  function     | "@z\n@y\ndef z():\n  '''One.\n  Two.'''" | "function `z`"
  run          | "del z\ndel y\n\ndel x\ndel w"           | "4 statements (`del z` to `del w`)"
}

test "code that came or went anywhere has its own lines, its scope and the line that it follows" (
  generated: Lines,
  drawn: u8,
  addition: Addition,
) {
  shorter = program(generated)
  lines = shorter.lines()
  at = pick_statement(lines, drawn)
  longer = banner + with_code(lines, at, addition.code)
  own_lines = range(banner_size + at + 1, addition.code.lines().size)

  // Python doesn't say where an `else` or a `finally` is written.
  is_first_in_clause = at > 0 and lines[at - 1].trim() is "else:" | "finally:"
  follows = "({max(1, at - Int(is_first_in_clause))})"
  position = match headings_above(lines, at).last() else "" {
    "else:" => " in the else branch of `"
    "finally:" => " in the finally branch of `try:`"
    else => ""
  }

  scope = scope_at(lines, at)
  for (found, expected) in [
    (rows(shorter, longer), "{follows} {own_lines} {scope}inserted {addition.words}{position}"),
    (rows(longer, shorter), "{own_lines} {follows} {scope}deleted {addition.words}{position}"),
  ] {
    expect found.map(row => without_heading(row)) == [expected]
  }
}

// Leaves out whose `else` it is.
fn without_heading(row: Str) -> Text {
  (start, rest) = row.cut_text(" else branch of `")
  if rest is none { row } else { "{start} else branch of `" }
}

test "an edit inside a statement has the line of the part that changed" (
  generated: Lines,
  drawn: u8,
) {
  source = program(generated)
  lines = source.lines()
  at = pick_statement(lines, drawn)
  before = with_code(lines, at, "z(\n  y,\n  7,\n)")
  after = banner + with_code(lines, at, "z(y,\n  8)")
  expect rows(before, after)
    == ["{at + 3} {banner_size + at + 2} {scope_at(lines, at)}changed `7` to `8` in `z(y, 8)`"]
}

type Digit = Int where 0 <= it <= 2
type Digits = List<Digit> where 1 <= it.size <= 12

test "one value that changed among its copies is one change, on its own line" (
  digits: Digits,
  drawn: u8,
  digit: Digit,
) {
  at = Int(drawn) % digits.size
  if digits[at] == digit { return }

  var edited: List<Digit> = digits
  edited[at] = digit
  listed = rows(call_with(digits), call_with(edited))
  expect listed.size == 1
    and listed[0].starts_with("{at + 2} {at + 2} changed `{digits[at]}` to `{digit}`")
}

fn call_with(digits: [Digit]) -> Text { "f(\n{digits.map(digit => "{digit},\n").join("")})" }

// Two versions of some code around a list, of which only the second has a `z`.
table Around | before: Str | after: Str {
  operand    | "#"         | "# + z"
  argument   | "#"         | "sorted(#, key=z)"
  long_tail  | "#"         | "# + z({"y, ".repeat(90)})"
  suffix     | "#.y"       | "#[z]"
}

type ItemCount = Int where 12 <= it <= 600

test "however long an expression is, a row quotes the part that changed" (
  count: ItemCount,
  around: Around,
  is_edited: Bool,
) {
  items = List.filled_by(count, n => "item{n}").join(", ")
  before = "x = {around.before.replace("#", "[{items}]")}"
  edited = if is_edited { items.replace("item9,", "other,") } else { items }
  after = "x = {around.after.replace("#", "[{edited}]")}"
  for listed in [rows(before, after), rows(after, before)] {
    expect listed.any(row => Row(row).quotes.any(quote => quote.has('z')))
  }
}

test "what a row quotes is on the lines that it gives" (script: Script) {
  (before, edited) = drafts(script)
  after = banner + edited
  for row in rows(before, after) { expect quotes_its_lines(Row(row), before, after) }
}

test "the lines that no row names are the same in both versions" (script: Script) {
  (before, edited) = drafts(script)
  after = banner + edited
  var old_named = Set<Int>(), new_named = Set<Int>()
  for row in rows(before, after).map(text => Row(text)) {
    old_named.extend(row.before)
    new_named.extend(row.after)
    if row.sentence.replace("lines", "line").cut_text("(old line ").1 is some(places) {
      // A rename in very many places doesn't list them all.
      if places.contains("…") { return }
      (old_places, new_places) = places.cut(')').0.cut_text("; new line ")
      old_named.extend(numbers(old_places))
      new_named.extend(numbers(new_places else panic("a rename has new lines")))
    }
  }

  expect other_lines(before, old_named) == other_lines(after, new_named)
}

test "just the files that came, went or changed are named" (pieces: Pieces, is_renamed: Bool) {
  (before, after) = folder_drafts(pieces, is_renamed)
  summary = folder_summary(files_of(before), files_of(after))
  expect summary.has_edits == (before != after)
  for path in before.keys() + after.keys() {
    expect summary.text.contains(path) == (before.get(path) != after.get(path))
    if before.has(path) != after.has(path) {
      expect summary.text.lines().count(line => line.starts_with("===") and line.contains(path))
        == 1
    }
  }
}

test "what a row quotes is in the files that it gives" (pieces: Pieces, is_renamed: Bool) {
  (before, after) = folder_drafts(pieces, is_renamed)
  var old_path = "", new_path = ""
  for text in folder_rows(files_of(before), files_of(after)) {
    if text.strip_prefix("=== ") is some(heading) {
      new_path = heading.cut(' ').0
      old_path = heading.cut_text("(moved from ").1?.trim_suffix(")") else new_path
    } else if not text.starts_with("No edits") and not text.starts_with("Only the layout") {
      (path, row): (Text, Row) = if text[1..].starts_with(".py:") {
        (text[..4], Row(text[5..]))
      } else {
        (old_path, Row(text))
      }

      expect quotes_its_lines(row, before.get(path) else "", after.get(new_path) else "")
    }
  }
}

test "a part that takes in every file gives the same answer as none" (
  pieces: Pieces,
  is_renamed: Bool,
  is_broken: Bool,
) {
  (before, after) = folder_drafts(pieces, is_renamed)
  old_files = files_of(before)
  var new_files = files_of(after)
  if is_broken { new_files.push(("t.py", "(")) }
  whole = folder_summary(old_files, new_files)
  expect folder_summary(old_files, new_files, ["."]) == whole
  expect folder_summary(old_files, new_files, (new_files + old_files).map(file => file.0)) == whole
}

test "a part has the whole account's rows about it, in their order, and nothing new" (
  pieces: Pieces,
  is_renamed: Bool,
  first: FileName,
  second: FileName,
) {
  (before, after) = folder_drafts(pieces, is_renamed)
  only: List<Text> = ["{first.name}.py", "{second.name}.py"]
  summary = folder_summary(files_of(before), files_of(after), only)
  changed = only.filter(path => before.get(path) != after.get(path))
  expect summary.has_edits == not changed.is_empty()
  expect changed.all(path => summary.text.contains(path))
  if changed.is_empty() { expect summary.text == "No edits.\n" }

  listed = placed_rows(folder_rows(files_of(before), files_of(after), only))
  var found = 0
  for (heading, row) in placed_rows(folder_rows(files_of(before), files_of(after))) {
    if listed.get(found) == (heading, row) {
      found += 1
    } else {
      is_other_file = row[1..].starts_with(".py (")
      expect not only.any(path => row.contains(path))
      expect is_other_file or not only.any(path => heading.contains(path))
    }
  }

  expect found == listed.size
}
