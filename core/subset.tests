// These few positions often coincide, and lie on both sides of the boundaries between words.
table Spot   | position: Size {
  first      | 0
  second     | 1
  word_end   | 63
  word_start | 64
  third_word | 130
  far        | 1000
}

test "a Subset agrees with a Set" (left: List<Spot>, right: List<Spot>) {
  a = Subset.of(left.map(spot => spot.position))
  b = Subset.of(right.map(spot => spot.position))
  set_a = Set.of(left.map(spot => spot.position))
  set_b = Set.of(right.map(spot => spot.position))

  expect a.positions() == set_a.keys().sorted()
  expect every n in -1..1100 { a.has(n) == left.any(spot => spot.position == n) }
  expect a.is_empty() == set_a.is_empty()
  expect a.is_single() == (set_a.size == 1)
  expect (a == b) == (set_a == set_b)
  expect a.intersection(b) == Subset.of(set_a.intersection(set_b).keys())
  expect a.union(b) == Subset.of(set_a.union(set_b).keys())
  expect a.without(b) == Subset.of(set_a.difference(set_b).keys())
  expect gathered([a, b]) == a.union(b)
  expect a.is_within(b) == set_b.has_all(set_a)
  expect a.overlaps(b) == set_a.has_any(set_b)
}

fn gathered(sets: [Subset]) -> Subset {
  var members = Gathering.new()
  for set in sets { members.add(set) }
  members.to_set()
}

test "a set is coarsened alike whether it has few members or many" (spots: List<Spot>, extra: u8) {
  positions = spots.map(spot => spot.position) + List.filled_by(extra % 32, n => Size(31 * n))
  categories = List.filled_by(1001, n => Size(n * 7 % 300))
  expect Subset.of(positions).coarsened(categories) == Subset.of(positions.map(n => categories[n]))
}
