fn opened(places: [(Id, Size)]) -> Openings {
  var openings = Openings()
  for (holder, position) in places { openings.add(holder, position) }
  openings
}

test "a place is filled once, and only if it was opened" {
  var openings = opened([(1, 2), (3, 0)])
  (holder, position) = each((Id(0), 2), (1, 1), (1, 3), (2, 0), (4, 0))
  expect not openings.fill(holder, Size(position))
  expect openings.fill(1, 2) and openings.fill(3, 0)
  expect not openings.fill(1, 2)
}

test "a list's next slot is its first that's still open, and never another holder's" {
  var openings = opened([(1, 0), (2, 1), (2, 4), (2, 5), (3, 0)])
  expect openings.fill(2, 4)
  expect openings.fill_next(2) == 1
  expect not openings.fill(2, 1)
  expect openings.fill_next(2) == 5
  expect openings.fill_next(2) is none
}

test "a list that can grow does so once its open slots are filled" {
  var openings = opened([(2, 1)])
  openings.let_grow(2, 7)
  expect openings.fill_next(2) == 1
  expect openings.fill_next(2) == 7
  openings.add(3, 0)
  expect openings.fill_next(2) == 8
  expect openings.fill(3, 0)
}
