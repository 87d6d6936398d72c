type Position = Int where 0 <= it < 8
type Weight = Int where 1 <= it <= 9

// Tries each link both ways.
fn greatest_weight(links: [Link], above: Int) -> Int {
  first = links.first() else return 0
  without = greatest_weight(links[1..], above)
  if first.position <= above { return without }
  max(without, first.weight + greatest_weight(links[1..], first.position))
}

test "the chain rises, and no other is heavier" (drawn: List<(Position, Weight)>) {
  links = drawn.first_items(20).map(((position, weight)) => Link { position, weight })
  chain = heaviest_rising(links)
  for at in 1..chain.size {
    expect chain[at - 1] < chain[at] and links[chain[at - 1]].position < links[chain[at]].position
  }

  expect chain.sum(index => links[index].weight) == greatest_weight(links, -1)
}
