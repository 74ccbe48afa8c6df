fn quiet(count: Size) -> List<Bool> { List.filled(count, false) }

test "entries are spread evenly if none is busy" {
  expect spread(Stretch { start: 10, end: 22 }, quiet(4)) == [11, 14, 17, 20]
  expect spread(Stretch { start: 10, end: 13 }, quiet(3)) == [10, 11, 12]
  expect spread(Stretch { start: 10, end: 13 }, quiet(0)).is_empty()
}

test "the latest additions get half of the blanks, and the rest still get theirs" {
  places = spread(Stretch { start: 0, end: 3000 }, List.filled_by(1000, i => 500 <= i < 532))
  expect places[500] - places[499] > 16 and places[501] - places[500] > 32
  expect places[499] == 998 and places[532] == 2064
}
