// The pairs of files that differ between two folders, and which of the files moved.
import system
import ./compare { Parsed }
import ./syntax { Row }

pub type Fate = edited | added | deleted | moved(from: Text)

// What a section's heading says. The path is the new one, unless the file was deleted.
pub data Label { path: Text, fate: Fate }

pub fn Label.old_path(self) -> Str {
  if @fate is :moved(from) { from } else { @path }
}

// The version that a file doesn't have is an empty one.
pub data Pair { label: Label, before: Parsed, after: Parsed }

// What to sort paths by. A name that isn't UTF-8 goes by its real bytes.
pub fn path_order(path: Str) -> List<u8> { system.raw_name_bytes(path) }

// Returns the positions of these files in the order of their old paths.
pub fn old_order(labels: [Label]) -> List<Int> {
  List.filled_by(labels.size, at => at).sorted_by(at => path_order(labels[at].old_path()))
}

// Maps the position of a pair whose file was deleted to that of the one where it was added.
type Moves = Map<Int, Int>

fn positions_of(pairs: [Pair], fate: Fate) -> List<Int> {
  List.filled_by(pairs.size, at => at).filter(at => pairs[at].label.fate == fate)
}

fn equal_files(pairs: [Pair]) -> Moves {
  var waiting = Map<List<Row>, Deque<Int>>(), moves = Moves()
  for added in positions_of(pairs, :added) {
    rows = pairs[added].after.rows()
    is_empty = rows.size == 1
    if not is_empty { waiting.get_or_insert(rows, Deque()).push_back(added) }
  }

  for deleted in positions_of(pairs, :deleted) {
    edit copies = waiting.get(pairs[deleted].before.rows()) else continue
    if copies.pop_front() is some(added) { moves[deleted] = added }
  }

  moves
}

fn top_level_names(file: Parsed) -> Set<Text> {
  var names = Set<Text>()
  for node in file.nodes {
    if node.row.depth == 1 and node.category == :definition { names.add(node.row.value) }
  }

  names
}

// Of the files that are left, pairs those that each have more than half of the other's names.
fn add_similar_files(edit moves: Moves, pairs: [Pair]) {
  var taken = Set.of(moves.values())
  new_names = pairs.map(pair => top_level_names(pair.after))
  var owners = Map<Text, List<Int>>()
  for added in positions_of(pairs, :added) {
    for name in new_names[added] { owners.get_or_insert(name, []).push(added) }
  }

  for deleted in positions_of(pairs, :deleted) {
    if moves.has(deleted) { continue }
    names = top_level_names(pairs[deleted].before)
    var shared = Map<Int, Int>()
    for name in names {
      for added in owners.get(name) else [] { shared.increment(added) }
    }

    similar = shared.keys().filter(added => {
      not taken.has(added) and 2 * shared[added] > max(names.size, new_names[added].size)
    })

    if similar.min() is some(added) {
      moves[deleted] = added
      taken.add(added)
    }
  }
}

// Makes one pair of each deleted and added file that are one moved file. The pairs have to be in
// path order, and stay so.
pub fn join_moved_files(take pairs: List<Pair>) -> List<Pair> {
  var moves = equal_files(pairs)
  add_similar_files(edit moves, pairs)
  for deleted, added in moves {
    pairs.edit_two(deleted, added, (edit source, edit target) => {
      swap(edit source.before, edit target.before)
      target.label.fate = :moved(source.label.path)
    })
  }

  var joined = List<Pair>()
  for at, pair in take pairs {
    if not moves.has(at) { joined.push(pair) }
  }

  joined
}
