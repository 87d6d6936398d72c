// Scores how alike two subtrees are, from 0 to 1.
import fnv
import ./rising { Item }
import ./tree { Id, Tree }

// A summary of a subtree. It's made of hashes, since a collision can only make for a longer
// account.
pub type Profile {
  kinds: List<u64>,   // sorted
  values: List<u64>,  // sorted, and only of the nodes that have one
  skeleton: u64,
}

// How much of a statement to take: all of it, a branch of an `if` without those that follow it, or
// just what comes before its body.
pub type Extent = subtree | branch | heading

pub fn Profile.new(tree: Tree, top: Id, extent: Extent = :subtree) -> Profile {
  end = match extent {
    :subtree => tree.end(top)
    :branch => tree.branch_end(top)
    :heading => tree.heading_end(top)
  }

  var kinds = List<u64>(), values = List<u64>(), skeleton: u64 = 0
  is_tiny = end - top <= 2
  for id in top..end {
    row = tree.row(id)
    kinds.push(fnv.hash_64(row.kind))
    if not row.value.is_empty() { values.push(fnv.hash_64(row.value)) }

    depth = u64(row.depth - tree.row(top).depth)
    skeleton = fnv.hash_64(row.kind, fnv.hash_64(depth.le_bytes(), skeleton))
    if not is_tiny and tree.category(id) is :statement | :other {
      skeleton = fnv.hash_64(row.value, skeleton)
    }
  }

  kinds.sort()
  values.sort()
  Profile { kinds, values, skeleton }
}

// Returns the share of two sorted lists' items that they have in common (Dice's coefficient).
fn overlap(left: [u64], right: [u64]) -> F64 {
  if left.is_empty() and right.is_empty() { return 1.0 }

  var common = 0, i = 0, j = 0
  while i < left.size and j < right.size {
    a = left[i]
    b = right[j]
    common += Int(a == b)
    i += Int(a <= b)
    j += Int(b <= a)
  }

  F64(2 * common) / F64(left.size + right.size)
}

// Values count double, since most code is made of the same few kinds.
pub fn Profile.likeness(self, other: Profile) -> F64 {
  (overlap(@kinds, other.kinds) + 2.0 * overlap(@values, other.values)) / 3.0
}

// Whether two subtrees differ only in their names, or are as simple as `1` and `2` are.
pub fn Profile.has_skeleton_of(self, other: Profile) -> Bool { @skeleton == other.skeleton }

// Maps each value and each skeleton to the position of the profile that has it, or to none if
// several do.
fn landmarks(profiles: [Profile]) -> Map<u64, Int?> {
  var positions = Map<u64, Int?>()
  for at, profile in profiles {
    for mark in profile.values + [profile.skeleton] {
      if positions.get_or_insert(mark, at) != at { positions[mark] = none }
    }
  }

  positions
}

// Returns the most pairs of positions that rise in both lists, and that share a landmark.
fn shared_landmarks(olds: [Profile], news: [Profile]) -> List<(Int, Int)> {
  new_marks = landmarks(news)
  var pairs = List<(Int, Int)>()
  for mark, only in landmarks(olds) {
    if only is some(i) and new_marks.get(mark) is some(some(j)) { pairs.push((i, j)) }
  }

  pairs.sort_by(((i, j)) => (i, -j))
  items = pairs.map(((_, j)) => Item { position: j, weight: 1 })
  rising.heaviest(items).map(index => pairs[index])
}

// Returns where each old subtree is likely to be among the new ones. That's as far along between
// two landmarks, so it allows for a run that came or went.
pub fn likely_positions(olds: [Profile], news: [Profile]) -> List<Int> {
  var positions = List<Int>(), start = 0
  for (i, j) in shared_landmarks(olds, news) + [(olds.size, news.size)] {
    count = i - positions.size
    for step in 0..count { positions.push(start + step * (j - start) / count) }
    start = j
  }

  positions
}

expect overlap([1, 1, 2, 5], [1, 2, 2, 3]) == 0.5 and overlap([1], []) == 0.0
