fn parts_of(pairs: [(Int, Int)], from: Int, until: Int) -> List<(Int, Int)> {
  spans = pairs.map(((start, end)) => Span { start, end })
  distinct_parts(spans, from, until).map(part => (part.start, part.end))
}

test "overlapping, nested, repeated and unsorted spans give each second once" {
  expect parts_of([(20, 40), (10, 30)], 0, 99) == [(10, 30), (30, 40)]
  expect parts_of([(10, 50), (20, 30), (40, 60), (10, 50)], 0, 99) == [(10, 50), (50, 60)]
}

test "only what lies in the range is kept" {
  expect parts_of([(0, 10), (5, 15), (25, 35), (30, 40)], 10, 30) == [(10, 15), (25, 30)]
  expect parts_of([(0, 99)], 30, 10).is_empty()
  expect parts_of([], 0, 99).is_empty()
}
