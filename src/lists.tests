test "a key that's repeated is left out, however often, and the rest keep their order" {
  digits =
    unique_by([13, 21, 7, 31, 12, 41], number => if number < 10 { none } else { number % 10 })
  expect digits.keys() == [3, 2] and digits.values() == [13, 12]
}

test "the keys that two maps share come in the old one's order" {
  olds = Map.of_pairs([("c", 1), ("b", 2), ("a", 3)])
  expect same_keys(olds, Map.of_pairs([("a", 4), ("d", 5), ("c", 6)])) == [(1, 6), (3, 4)]
}
