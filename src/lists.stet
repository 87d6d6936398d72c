// Finds what an old and a new list have in common.
import diff

// Maps each key that just one of these numbers has to that number, and keeps their order. A number
// whose key is none is left out.
pub fn unique_by<K: Key + Copy>(numbers: [Int], key_of: fn(Int) -> K?) -> Map<K, Int> {
  var unique = Map<K, Int>(), repeated = Set<Int>()
  for number in numbers {
    first = unique.get_or_insert(key_of(number) else continue, number)
    if first != number { repeated.add(first) }
  }

  if not repeated.is_empty() { unique.retain((_, number) => not repeated.has(number)) }
  unique
}

// Returns the old and the new number for each key that both have, in the old ones' order.
pub fn same_keys<K: Key>(olds: Map<K, Int>, news: Map<K, Int>) -> List<(Int, Int)> {
  olds.filter_map((key, before) => (before, try news.get(key)))
}

// Returns how many items two lists share at their start, and then how many at their end.
pub fn common_ends<T: Key>(olds: [T], news: [T]) -> (Size, Size) {
  start = olds.common_prefix(news).size
  (start, olds[start..].common_suffix(news[start..]).size)
}

// Returns the positions of the items that two lists share, in order. Their common start and end
// stay as they are, since a diff may slide an edit along a run of copies, and so split it in two.
pub fn same_items<T: Key>(olds: [T], news: [T]) -> List<(Int, Int)> {
  (start, tail) = common_ends(olds, news)
  old_end = olds.size - tail
  new_end = news.size - tail
  var pairs = List<(Int, Int)>()
  for at in 0..start { pairs.push((at, at)) }
  for change in diff.items(olds[start..old_end], news[start..new_end]) {
    if change is :same(i, j) { pairs.push((start + i, start + j)) }
  }

  for at in 0..tail { pairs.push((old_end + at, new_end + at)) }
  pairs
}
