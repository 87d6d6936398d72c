// Picks the items that can stay in order while the rest move around them. Those are a
// *subsequence* whose positions in the other version rise.

pub data Item { position: Int, weight: Int } where weight > 0

// A size counts by its number of bits, so it adds at most this much to a weight.
const max_size_weight = 64

// Weighs one of `count` nodes so that as many as possible stay, then those that are preferred, and
// then the largest.
pub fn weight(size: Int, count: Size, is_preferred: Bool = false) -> Int {
  tie_breaker = u64(size).bit_width() + if is_preferred { max_size_weight } else { 0 }

  // One more node outweighs the tie breakers of all the others.
  2 * max_size_weight * count + tie_breaker
}

// The weight of a subsequence, and the index of its last item.
data Best { weight: Int = 0, last: Int? = none }

// Returns the indexes, in order, of the heaviest subsequence whose positions strictly rise.
pub fn heaviest(items: [Item]) -> List<Int> {
  positions = items.map(item => item.position).sorted()

  // This is a Fenwick tree, by the rank of the position at which a subsequence ends.
  var ending_at = List.filled(items.size + 1, Best {})
  var previous = List<Int?>(), overall = Best {}
  for index, item in items {
    rank = positions.partition_point(position => position < item.position)
    var below = Best {}, slot = rank
    while slot > 0 {
      if ending_at[slot].weight > below.weight { below = ending_at[slot] }
      slot -= slot & -slot
    }

    best = Best { weight: below.weight + item.weight, last: index }
    previous.push(below.last)
    if best.weight > overall.weight { overall = best }
    slot = rank + 1
    while slot < ending_at.size {
      if best.weight > ending_at[slot].weight { ending_at[slot] = best }
      slot += slot & -slot
    }
  }

  var indexes = List<Int>(), next = overall.last
  while next is some(index) {
    indexes.push(index)
    next = previous[index]
  }

  indexes.reversed()
}
