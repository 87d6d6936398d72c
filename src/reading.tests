// Holds the words and lines of the rows for two files against the text of generated programs.
import ./helpers { rows }
import ./programs { Lines, Script, banner, banner_size, drafts, pick_statement, program, with_code }
import ./reader { Row, headings_above, numbers, other_lines, quotes_its_lines, range, scope_at }

table Addition | code: Str                                | words: Str {
  statement    | "del z"                                  | "`del z`"
  call         | "z(\n  0,\n)"                            | "`z(0)`"
  attempt      | "try:\n  del z\nfinally:\n  del y"       | "`try:` and its body"
  function     | "@z\n@y\ndef z():\n  '''One.\n  Two.'''" | "function `z`"
  run          | "del z\ndel y\n\ndel x\ndel w"           | "4 statements (`del z` to `del w`)"
}

test "code that came or went anywhere has its own lines, its scope and the line that it follows" (
  generated: Lines,
  drawn: u8,
  addition: Addition,
) {
  shorter = program(generated)
  lines = shorter.lines()
  at = pick_statement(lines, drawn)
  longer = banner + with_code(lines, at, addition.code)
  own_lines = range(banner_size + at + 1, addition.code.lines().size)

  // Python doesn't say where an `else` or a `finally` is written.
  is_first_in_clause = at > 0 and lines[at - 1].trim() is "else:" | "finally:"
  follows = "({max(1, at - Int(is_first_in_clause))})"
  position = match headings_above(lines, at).last() else "" {
    "else:" => " in the else branch of `"
    "finally:" => " in the finally branch of `try:`"
    else => ""
  }

  scope = scope_at(lines, at)
  for (found, expected) in [
    (rows(shorter, longer), "{follows} {own_lines} {scope}inserted {addition.words}{position}"),
    (rows(longer, shorter), "{own_lines} {follows} {scope}deleted {addition.words}{position}"),
  ] {
    expect found.map(row => without_heading(row)) == [expected]
  }
}

// Leaves out whose `else` it is.
fn without_heading(row: Str) -> Text {
  (start, rest) = row.cut_text(" else branch of `")
  if rest is none { row } else { "{start} else branch of `" }
}

test "an edit inside a statement has the line of the part that changed" (
  generated: Lines,
  drawn: u8,
) {
  source = program(generated)
  lines = source.lines()
  at = pick_statement(lines, drawn)
  before = with_code(lines, at, "z(\n  y,\n  7,\n)")
  after = banner + with_code(lines, at, "z(y,\n  8)")
  expect rows(before, after)
    == ["{at + 3} {banner_size + at + 2} {scope_at(lines, at)}changed `7` to `8` in `z(y, 8)`"]
}

type Digit = Int where 0 <= it <= 2
type Digits = List<Digit> where 1 <= it.size <= 12

test "one value that changed among its copies is one change, on its own line" (
  digits: Digits,
  drawn: u8,
  digit: Digit,
) {
  at = Int(drawn) % digits.size
  if digits[at] == digit { return }

  var edited: List<Digit> = digits
  edited[at] = digit
  listed = rows(call_with(digits), call_with(edited))
  expect listed.size == 1
    and listed[0].starts_with("{at + 2} {at + 2} changed `{digits[at]}` to `{digit}`")
}

fn call_with(digits: [Digit]) -> Text { "f(\n{digits.map(digit => "{digit},\n").join("")})" }

// Two versions of some code around a list, of which only the second has a `z`.
table Around | before: Str | after: Str {
  operand    | "#"         | "# + z"
  argument   | "#"         | "sorted(#, key=z)"
  long_tail  | "#"         | "# + z({"y, ".repeat(90)})"
  suffix     | "#.y"       | "#[z]"
}

type ItemCount = Int where 12 <= it <= 600

test "however long an expression is, a row quotes the part that changed" (
  count: ItemCount,
  around: Around,
  is_edited: Bool,
) {
  items = List.filled_by(count, n => "item{n}").join(", ")
  before = "x = {around.before.replace("#", "[{items}]")}"
  edited = if is_edited { items.replace("item9,", "other,") } else { items }
  after = "x = {around.after.replace("#", "[{edited}]")}"
  for listed in [rows(before, after), rows(after, before)] {
    expect listed.any(row => Row(row).quotes.any(quote => quote.has('z')))
  }
}

test "what a row quotes is on the lines that it gives" (script: Script) {
  (before, edited) = drafts(script)
  after = banner + edited
  for row in rows(before, after) { expect quotes_its_lines(Row(row), before, after) }
}

test "the lines that no row names are the same in both versions" (script: Script) {
  (before, edited) = drafts(script)
  after = banner + edited
  var old_named = Set<Int>(), new_named = Set<Int>()
  for row in rows(before, after).map(text => Row(text)) {
    old_named.extend(row.before)
    new_named.extend(row.after)
    if row.sentence.replace("lines", "line").cut_text("(old line ").1 is some(places) {
      // A rename in very many places doesn't list them all.
      if places.contains("…") { return }
      (old_places, new_places) = places.cut(')').0.cut_text("; new line ")
      old_named.extend(numbers(old_places))
      new_named.extend(numbers(new_places else panic("a rename has new lines")))
    }
  }

  expect other_lines(before, old_named) == other_lines(after, new_named)
}
