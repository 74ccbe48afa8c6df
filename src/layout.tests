test "entries are spread evenly" {
  expect spread(Stretch { start: 10, end: 22 }, 4) == [11, 14, 17, 20]
  expect spread(Stretch { start: 10, end: 13 }, 3) == [10, 11, 12]
  expect spread(Stretch { start: 10, end: 13 }, 0).is_empty()
}
