fn parts_of(pairs: [(Size, Size)]) -> List<Part> {
  pairs.map(((weight, minimum)) => Part { weight, minimum })
}

test "weights that divide the total are met exactly" {
  expect shares(1000, parts_of([(20, 1), (30, 1), (50, 1)])) == [200, 300, 500]
}

test "spare points go to the largest remainders, and then to the earlier part" {
  expect shares(10, parts_of([(1, 1), (2, 1)])) == [3, 7]
  expect shares(100, parts_of([(1, 1), (1, 1), (1, 1)])) == [34, 33, 33]
}

test "a small part gets its minimum, and the others share the rest" {
  expect shares(20, parts_of([(1, 5), (33, 1), (66, 1)])) == [5, 5, 10]
}

test "holding one part at its minimum can leave another short" {
  expect shares(10, parts_of([(70, 1), (29, 3), (1, 5)])) == [2, 3, 5]
}

test "a part with no weight gets nothing" {
  expect shares(7, parts_of([(0, 0), (1, 1), (1, 1)])) == [0, 4, 3]
}

test "any total that covers the minimums is shared out" (drawn: List<(u8, u8)>, spare: u8) {
  var parts = drawn.map(((weight, minimum)) => Part { weight, minimum })
  parts.push(Part { weight: 1, minimum: 0 })
  total = parts.sum(part => part.minimum) + spare
  found = shares(total, parts)
  expect found.sum() == total
  for i, part in parts { expect found[i] >= part.minimum }
}
