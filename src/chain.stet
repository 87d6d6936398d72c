// Picks the items that can stay in order while the rest move around them.

pub data Link { position: Int, weight: Int } where weight > 0

// Weighs one of `count` nodes so that as many as possible stay, and then the largest. That leaves
// room to add up to 64 for a stronger preference than size.
pub fn weight(size: Int, count: Size) -> Int { 128 * count + u64(size).bit_width() }

// The weight of a chain, and the index of its last link.
data Best { weight: Int = 0, last: Int? = none }

// Returns the indexes, in order, of the heaviest subsequence whose positions strictly rise.
pub fn heaviest_rising(links: [Link]) -> List<Int> {
  positions = links.map(link => link.position).sorted()

  // This is a Fenwick tree, by the rank of the position at which a chain ends.
  var ending_at = List.filled(links.size + 1, Best {})
  var previous = List<Int?>(), overall = Best {}
  for index, link in links {
    rank = positions.partition_point(position => position < link.position)
    var below = Best {}, slot = rank
    while slot > 0 {
      if ending_at[slot].weight > below.weight { below = ending_at[slot] }
      slot -= slot & -slot
    }

    best = Best { weight: below.weight + link.weight, last: index }
    previous.push(below.last)
    if best.weight > overall.weight { overall = best }
    slot = rank + 1
    while slot < ending_at.size {
      if best.weight > ending_at[slot].weight { ending_at[slot] = best }
      slot += slot & -slot
    }
  }

  var chain = List<Int>(), next = overall.last
  while next is some(index) {
    chain.push(index)
    next = previous[index]
  }

  chain.reversed()
}
