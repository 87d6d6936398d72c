// Tries the rules in NOTES.md on generated programs.
import ./account
import ./entries { Entry }
import ./helpers { folder_summary, folder_versions, summary_of, versions_of }
import ./matcher
import ./model
import ./programs { FileName, Lines, Pieces, Script, Style, drafts, folder_drafts, program }
import ./report { Report }
import ./transfers
import ./versions { Versions }

fn account_of(versions: Versions) -> List<Entry> {
  account.account_for(versions, matcher.match_trees(versions))
}

test "the listed edits give the new tree, and each has its line in the report" (script: Script) {
  (before, after) = drafts(script)
  versions = versions_of(before, after)
  listed = account_of(versions)
  expect model.apply(versions.before.tree, listed.flat_map(entry => entry.edits))
    == versions.after.tree.rows()

  summary = summary_of(before, after)
  expect summary.has_edits == (before != after)
  expect summary.text.cut_text("\n\n").0.lines().size == 1 + listed.size
}

test "entries are in source order, and point to lines that both versions have" (script: Script) {
  (before, after) = drafts(script)
  listed = account_of(versions_of(before, after))
  expect listed.is_sorted_by(entry => entry.after.lines.first)
  for entry in listed {
    expect entry.before.lines.last <= before.lines().size
      and entry.after.lines.last <= after.lines().size
  }
}

test "layout and comments make no edits" (lines: Lines) {
  style = Style { indent: "\t", gap: " ", ending: "  # note\r\n\r\n" }
  expect not summary_of(program(lines), program(lines, style)).has_edits
}

test "a function that's moved among others is one move" (bodies: [Lines; 4], from: u8, to: u8) {
  var functions = List<Text>()
  for index, body in bodies {
    functions.push("def f{index}():\n" + program(body, depth: 1))
  }

  before = functions.join("")
  function = functions.remove(from % 4)
  functions.insert(to % 4, function)

  versions = versions_of(before, functions.join(""))
  listed = account_of(versions)
  expect listed.size == Int(from % 4 != to % 4)
  for entry in listed {
    expect entry.action == :reordered
      and versions.before.tree.category(entry.before.nodes[0]) == :definition
  }
}

test "a function that's moved into a class is a move, whatever else changed" (
  script: Script,
  body: Lines,
) {
  (before, after) = drafts(script)
  versions = versions_of(
    "def f():\n{program(body, depth: 1)}{before}",
    "{after}class K:\n  def f():\n{program(body, depth: 2)}",
  )

  // The function is node 1, and its move is the only edit of any node in it.
  touching = account_of(versions).filter(entry => {
    entry.edits.any(
      step => step is :delete(id) | :move(id, _) | :change(id, _)
        and 1 <= id < versions.before.tree.end(1)
    )
  })

  expect touching.map(entry => (entry.action, entry.before.nodes)) == [(:moved, [1])]
}

test "no definition is deleted while a copy of it is inserted" (
  script: Script,
  body: Lines,
  is_edited: Bool,
) {
  // The function goes from the top level into a branch, which may be the only one that's new.
  (before, after) = drafts(script)
  function = "def a(a):\n{program(body, depth: 1)}"
  inside = "  {function.replace("\n", "\n  ")}\n"
  above = if is_edited { after } else { before }
  versions = versions_of("{function}{before}if z: pass\n", "{above}if z: pass\nelif y:\n{inside}")
  var deleted = Set<Int>(), inserted = Set<Int>()
  matching = matcher.match_trees(versions)
  for id, partner in matching.in_after {
    if partner is none and versions.before.tree.category(id) == :definition {
      deleted.add(versions.before.shape(id))
    }
  }

  for id, partner in matching.in_before {
    if partner is none and versions.after.tree.category(id) == :definition {
      inserted.add(versions.after.shape(id))
    }
  }

  expect not deleted.has_any(inserted)
}

test "a rename is one entry" (lines: Lines) {
  before = program(lines)
  after = program(lines, Style { last_name: "count" })
  expect account_of(versions_of(before, after)).size == Int(before != after)
}

// Where a long run of similar lines is. The new version may have another heading above it.
table Host  | old_top: Str | new_top: Str | margin: Str | ending: Str | bottom: Str {
  top_level | ""           | ""           | ""          | "\n"        | ""
  list      | "x = [\n"    | "x = [\n"    | "  "        | ",\n"       | "]"
  new_block | ""           | "with z:\n"  | "  "        | "\n"        | ""
}

// No value is on one line alone unless the lines are numbered.
fn long_run(host: Host, name: Str, is_numbered: Bool, margin: Str, skipped: (Int, Int)) -> Text {
  var text = ""
  for n in 0..900 {
    if skipped.0 <= n < skipped.1 { continue }
    values = if is_numbered { "{n}, 'n{n}'" } else { "{n / 30}, {n % 30}" }
    text += "{margin}{name}.add({values}){host.ending}"
  }

  text + host.bottom
}

test "a rename in a long run is one entry, however much of the run came or went" {
  set_time_limit(120s)
  host = each(Host.all)
  is_numbered = each(true, false)
  (old_gap, new_gap) = each(((0, 0), (0, 300)), ((400, 700), (0, 0)))
  old_margin = if host.old_top.is_empty() { "" } else { host.margin }
  listed = account_of(
    versions_of(
      host.old_top + long_run(host, "old", is_numbered, old_margin, old_gap),
      host.new_top + long_run(host, "new", is_numbered, host.margin, new_gap),
    )
  )

  // Beside the rename, there's an entry for the lines that came or went, and one for a new block.
  renames = listed.filter(entry => entry.action is :renamed(_))
  expect renames.map(entry => entry.after.nodes.size) == [600] and listed.size <= 3
}

test "a file in a folder has the table that it has alone" (first: Script, second: Script) {
  // No name is in both files, so nothing can move between them.
  (old_a, new_a) = drafts(first)
  (old_b, new_b) = drafts(second, Style { prefix: "my_" })
  var expected = List<Text>()
  for (path, before, after) in [("a.py", old_a, new_a), ("b.py", old_b, new_b)] {
    if before != after {
      expected.push("=== {path}\n{summary_of(before, after).text.cut_text("\n\n").0.trim_end()}")
    }
  }

  text = folder_summary([("a.py", old_a), ("b.py", old_b)], [("a.py", new_a), ("b.py", new_b)]).text
  parts = text.trim_end().split_text("\n\n").map(part => Text(part))
  expect parts.filter(part => part.starts_with("===")) == expected
}

fn sources_of(folder: Map<Text, Text>) -> List<Text> {
  FileName.all.map(file => Text(folder.get("{file.name}.py") else ""))
}

test "the listed edits give the new folder's trees, and no intact function both went and came" (
  pieces: Pieces,
  is_renamed: Bool,
) {
  (before, after) = folder_drafts(pieces, is_renamed)
  versions = folder_versions(sources_of(before), sources_of(after))
  matching = transfers.match_files(versions, [0, 1, 2, 3])
  listed = account.account_for(versions, matching)
  expect model.apply(versions.before.tree, listed.flat_map(entry => entry.edits))
    == versions.after.tree.rows()

  went = listed
    .filter(entry => entry.action == :deleted)
    .map(entry => entry.before.nodes[0])
    .filter(id => versions.before.tree.is_top_definition(id))
  came = listed
    .filter(entry => entry.action == :inserted)
    .map(entry => entry.after.nodes[0])
    .filter(id => versions.after.tree.is_top_definition(id))

  // The limit is two files that each have just one of that kind and name, before and after.
  expect went.all(id => came.all(other => {
    row = versions.before.tree.row(id)
    heading = "{if row.kind == "ClassDef" { "class" } else { "def" }} {row.value}"
    files = [versions.before.tree.file_of(id), versions.after.tree.file_of(other)]
    sources = files.flat_map(file => [sources_of(before)[file], sources_of(after)[file]])
    not versions.are_identical(id, other)
      or sources.all(source => source.lines().count(line => line.starts_with(heading)) == 1)
  }))
}

test "no edit that a part leaves out changes one of its trees" (
  pieces: Pieces,
  is_renamed: Bool,
  name: FileName,
) {
  (before, after) = folder_drafts(pieces, is_renamed)
  versions = folder_versions(sources_of(before), sources_of(after))
  matching = transfers.match_files(versions, [0, 1, 2, 3])
  own = Int(name)
  outside = Set.of([0, 1, 2, 3].filter(file => file != own))
  report = Report(versions, matching, [], [], outside: outside)

  // These are the file's nodes in either version, as the edits know them.
  var nodes = Set<Int>()
  for at, id in entries.edit_ids(matching) {
    if versions.after.tree.file_of(at) == own { nodes.add(id) }
  }

  for id in 0..versions.before.tree.size() {
    if versions.before.tree.file_of(id) == own { nodes.add(id) }
  }

  for entry in account.account_for(versions, matching) {
    if report.touches_part(entry.before.nodes, entry.after.nodes) { continue }
    for step in entry.edits {
      if step is :delete(id) | :move(id, _) | :change(id, _) {
        expect not nodes.has(id) and not nodes.has(versions.before.tree.parent(id))
      }

      if step is :insert(_, _, _, place) | :move(_, place) { expect not nodes.has(place.parent) }
    }
  }
}
