type Position = Int where 0 <= it < 8
type Weight = Int where 1 <= it <= 9

// Tries each item both ways.
fn greatest_weight(items: [Item], above: Int) -> Int {
  first = items.first() else return 0
  without = greatest_weight(items[1..], above)
  if first.position <= above { return without }
  max(without, first.weight + greatest_weight(items[1..], first.position))
}

test "the subsequence that's picked rises, and no other is heavier" (
  drawn: List<(Position, Weight)>,
) {
  items = drawn.first_items(20).map(((position, weight)) => Item { position, weight })
  picked = heaviest(items)
  for at in 1..picked.size {
    expect picked[at - 1] < picked[at]
      and items[picked[at - 1]].position < items[picked[at]].position
  }

  expect picked.sum(index => items[index].weight) == greatest_weight(items, -1)
}
