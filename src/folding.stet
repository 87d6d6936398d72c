// Folds several entries into one, to keep an account short.
import ./entries { Action, Entry, Site, site_of }
import ./tree { FileIndex, Id, Tree, root }
import ./versions { Versions }

// How many entries in a row it takes to be folded. Fewer are worth quoting one by one.
table min_run(action: Action) -> Int? {
  :inserted or :deleted => 4
  :reordered or :moved  => 2
  :wrapped(_) or :unwrapped(_) or :replaced(_, _, _) or :changed or :renamed(_) => none
}

// Each definition keeps its own entry, since a reviewer looks for it by name.
fn is_next(tree: Tree, first: [Id], second: [Id]) -> Bool {
  if first.is_empty() and second.is_empty() { return true }

  tree.sibling_after(first[0]) == second[0]
    and tree.category(first[0]) != :definition
    and tree.category(second[0]) != :definition
}

fn is_of_branch(entry: Entry) -> Bool { entry.before.is_branch or entry.after.is_branch }

// Each branch keeps its own entry too.
fn continues(previous: Entry, entry: Entry, versions: Versions) -> Bool {
  previous.action == entry.action
    and not is_of_branch(previous)
    and not is_of_branch(entry)
    and is_next(versions.before.tree, previous.before.nodes, entry.before.nodes)
    and is_next(versions.after.tree, previous.after.nodes, entry.after.nodes)
}

fn joined(run: [Entry], versions: Versions) -> Entry {
  before = run.flat_map(entry => entry.before.nodes)
  after = run.flat_map(entry => entry.after.nodes)
  Entry {
    action: run[0].action,
    before: if before.is_empty() { run[0].before } else { site_of(versions.before.tree, before) },
    after: if after.is_empty() { run[0].after } else { site_of(versions.after.tree, after) },
    edits: run.flat_map(entry => entry.edits),
  }
}

// Folds the entries for neighbors that came, went or moved together. They have to be next to each
// other in the list, as `entries.derive` leaves them.
pub fn fold_runs(listed: [Entry], versions: Versions) -> List<Entry> {
  var folded = List<Entry>(), start = 0
  while start < listed.size {
    var end = start + 1
    needed = min_run(listed[start].action)
    while needed is not none
        and end < listed.size
        and continues(listed[end - 1], listed[end], versions) {
      end += 1
    }

    run = listed[start..end]
    if needed is some(count) and run.size >= count {
      folded.push(joined(run, versions))
    } else {
      folded.extend(run)
    }

    start = end
  }

  folded
}

// Returns the old and the new name, if the entry changes one.
fn rename_in(entry: Entry, versions: Versions) -> (Text, Text)? {
  claim result == names_in(entry, versions)

  if entry.action is not (:changed | :renamed(_)) { return none }

  before = versions.before.tree.nodes[entry.before.nodes[0]]
  after = versions.after.tree.nodes[entry.after.nodes[0]]
  has_names = not before.row.value.is_empty() and not after.row.value.is_empty()
  if versions.before.tree.has_name(entry.before.nodes[0]) and has_names {
    (before.row.value, after.row.value)
  } else {
    none
  }
}

// An attribute, a keyword argument, a module and a variable can share a name and nothing else.
table namespace(kind: Str) -> Str {
  "Attribute"  => "attribute"
  "keyword"    => "keyword"
  "ImportFrom" => "module"
  else         => "variable"
}

// Maps each name to the nodes of the new tree that have it, in order. It leaves out those that had
// another name before, which no rename passed over.
fn mentions_by_name(tree: Tree, listed: [Entry]) -> Map<Text, List<Id>> {
  changes = listed.filter(entry => entry.action == :changed)
  changed = Set.of(changes.flat_map(entry => entry.after.nodes))
  var found = Map<Text, List<Id>>()
  for id, node in tree.nodes {
    if tree.has_name(id) and not changed.has(id) {
      found.get_or_insert(node.row.value, []).push(id)
    }
  }

  found
}

// Returns the first of a name's mentions that a rename passed over, in the scope that the rename
// spans.
fn first_missed(tree: Tree, renamed: [Id], mentions: [Id]) -> Id? {
  definition = tree.common_scope(renamed)
  scope = if definition == root { tree.modules[tree.file_of(renamed[0])] } else { definition }
  namespaces = Set.of(renamed.map(id => namespace(tree.row(id).kind)))
  inside = mentions[
    mentions.partition_point(id => id <= scope)..mentions.partition_point(
      id => id < tree.end(scope)
    )
  ]
  inside.first_where(id => namespaces.has(namespace(tree.row(id).kind)))
}

spec fn is_no_later(one: Site, other: Site) -> Bool {
  one.file < other.file or (one.file == other.file and one.lines.first <= other.lines.first)
}

pub spec fn is_in_source_order(listed: [Entry]) -> Bool {
  every b in 0..listed.size {
    every a in 0..b { is_no_later(listed[a].after, listed[b].after) }
  }
}

// The old and the new name that an entry's words give, if it says that a name changed.
spec fn names_in(entry: Entry, versions: Versions) -> (Text, Text)? {
  if entry.action is not (:changed | :renamed(_)) { return none }

  before = try versions.before.tree.nodes.get(try entry.before.nodes.first())
  after = try versions.after.tree.nodes.get(try entry.after.nodes.first())
  is_name = before.category is :definition | :identifier or before.row.kind == "ImportFrom"
  if not is_name or before.row.value == "" or after.row.value == "" { return none }

  (before.row.value, after.row.value)
}

pub spec fn has_each_rename_once(listed: [Entry], versions: Versions) -> Bool {
  every b in 0..listed.size {
    every a in 0..b {
      names_in(listed[a], versions) is none
        or names_in(listed[a], versions) != names_in(listed[b], versions)
        or listed[a].after.file != listed[b].after.file
    }
  }
}

// Whether two entries give the same names, and start at the same place in the new version.
spec fn begin_alike(one: Entry, other: Entry, versions: Versions) -> Bool {
  one.after.file == other.after.file
    and one.after.lines == other.after.lines
    and names_in(one, versions) == names_in(other, versions)
}

fn add_places(edit entry: Entry, other: Entry) {
  entry.before.nodes.extend(other.before.nodes)
  entry.after.nodes.extend(other.after.nodes)
  entry.edits.extend(other.edits)
}

// Folds a file's changes of one name to another into the first of them.
fn join_renames(take listed: List<Entry>, versions: Versions) -> List<Entry> {
  claim if is_in_source_order(old listed) { is_in_source_order(result) }
  claim has_each_rename_once(result, versions)

  var folded = List<Entry>(), positions = Map<(FileIndex, (Text, Text)), Int>()
  for entry in take listed {
    invariant every position, done in folded {
      if names_in(done, versions) is some(names) {
        positions.get((done.after.file, names)) == position
      }
    }

    invariant every key, position in positions {
      0 <= position < folded.size
        and folded[position].after.file == key.0
        and names_in(folded[position], versions) == key.1
    }

    names = rename_in(entry, versions) else {
      folded.push(entry)
      continue
    }

    position = positions.get_or_insert((entry.after.file, names), folded.size)
    if edit folded.get(position) is some(first) {
      add_places(edit first, entry)
    } else {
      folded.push(entry)
    }
  }

  folded
}

// Maps the names of each function, class or top-level variable that was renamed where it's defined
// to the position of the first entry that does so.
fn defining_entries(listed: [Entry], versions: Versions) -> Map<(Text, Text), Int> {
  claim every names, at in result {
    0 <= at < listed.size and names_in(listed[at], versions) == names
  }

  tree = versions.before.tree
  var positions = Map<(Text, Text), Int>()
  for at, entry in listed {
    names = rename_in(entry, versions) else continue
    if entry.before.nodes.any(id => tree.category(id) == :definition or tree.defines_top_name(id)) {
      _ = positions.get_or_insert(names, at)
    }
  }

  positions
}

fn without(listed: [Entry], positions: Set<Int>, versions: ProofOnly<Versions>) -> List<Entry> {
  claim if is_in_source_order(listed) { is_in_source_order(result) }
  claim if has_each_rename_once(listed, versions) { has_each_rename_once(result, versions) }

  var kept = List<Entry>()
  spec var origins = List<Int>()
  for at, entry in listed {
    invariant origins.size == kept.size and every b in 0..kept.size {
      0 <= origins[b] < at
        and kept[b] == listed[origins[b]]
        and every a in 0..b { origins[a] < origins[b] }
    }

    if positions.has(at) { continue }
    kept.push(entry)
    spec origins.push(at)
  }

  kept
}

// Folds the same change of name in other files into the entry where the name is defined. That one's
// own nodes stay first, and the other files' follow in order.
fn join_files(take listed: List<Entry>, versions: Versions) -> List<Entry> {
  claim if is_in_source_order(old listed) { is_in_source_order(result) }
  claim if has_each_rename_once(old listed, versions) { has_each_rename_once(result, versions) }

  homes = defining_entries(listed, versions)
  var joined = Set<Int>()
  for at in 0..listed.size {
    invariant listed.size == (old listed).size and every position in 0..listed.size {
      begin_alike(listed[position], (old listed)[position], versions)
    }

    home = homes.get(rename_in(listed[at], versions) else continue) else continue
    if home == at { continue }
    add_places(edit listed[home], listed[at])
    joined.add(at)
  }

  without(listed, joined, proof_only(versions))
}

// Makes one entry of each rename, which is where its first place was in the list. A top-level
// variable's one change is a rename too, if its old name is still `imported`.
pub fn fold_renames(
  take listed: List<Entry>,
  versions: Versions,
  imported: Set<Text>,
) -> List<Entry> {
  claim if is_in_source_order(old listed) { is_in_source_order(result) }
  claim has_each_rename_once(result, versions)

  mentions = mentions_by_name(versions.after.tree, listed)
  var folded = join_files(join_renames(listed, versions), versions)
  spec unmarked = folded
  for at in 0..folded.size {
    invariant folded.size == unmarked.size and every position in 0..folded.size {
      begin_alike(folded[position], unmarked[position], versions)
    }

    edit entry = folded[at]
    (old_name, _) = rename_in(entry, versions) else continue
    is_definition = versions.after.tree.category(entry.after.nodes[0]) == :definition
    is_imported =
      imported.has(old_name) and versions.before.tree.defines_top_name(entry.before.nodes[0])
    if entry.after.nodes.size == 1 and not is_definition and not is_imported { continue }

    own = entry.after.nodes.filter(id => versions.after.tree.file_of(id) == entry.after.file)
    missed = if mentions.get(old_name) is some(ids) {
      first_missed(versions.after.tree, own, ids)
    } else {
      none
    }

    entry.action = :renamed(missed)
  }

  folded
}
