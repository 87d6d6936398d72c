// Finds the `from` imports that still ask for a top-level name that was renamed.
import ./matching { Matching }
import ./pairing { Label, path_order }
import ./syntax { Parser }
import ./versions { Versions }

// A file of the new folder that has the same bytes or the same tree as before.
pub data Unchanged { path: Text, source: List<u8> }

pub data Place { path: Text, line: Int }

fn renamed_top_names(versions: Versions, matching: Matching) -> Set<Text> {
  var names = Set<Text>()
  for id, partner in matching.in_after {
    name = versions.before.tree.row(id).value
    is_changed = partner is some(other) and versions.after.tree.row(other).value != name
    if is_changed and versions.before.tree.defines_top_name(id) { names.add(name) }
  }

  names
}

// Maps each such name to the first place that imports it. `labels` are those of the trees' files.
pub fn find_stale(
  versions: Versions,
  matching: Matching,
  labels: [Label],
  unchanged: [Unchanged],
) -> Map<Text, Place> {
  names = renamed_top_names(versions, matching)
  if names.is_empty() { return Map() }

  tree = versions.after.tree
  var found = List<(Text, Place)>()
  for id, node in tree.nodes {
    name = node.row.value
    if node.row.kind != "alias" or tree.row(tree.parent(id)).kind != "ImportFrom" { continue }
    had_other_name =
      matching.in_before[id] is some(before) and versions.before.tree.row(before).value != name
    if names.has(name) and not had_other_name {
      found.push((name, Place { path: labels[tree.file_of(id)].path, line: node.name_line }))
    }
  }

  wanted = names.keys()
  for file in unchanged {
    // A file that didn't change is never trouble.
    imports = Parser.imports_of(file.source, wanted) catch _ { continue }
    for stale in imports {
      found.push((stale.name, Place { path: file.path, line: stale.line }))
    }
  }

  var first_places = Map<Text, Place>()
  for (name, place) in found.sorted_by(((_, place)) => (path_order(place.path), place.line)) {
    _ = first_places.get_or_insert(name, place)
  }

  first_places
}
