fn described(at: Size, slot_count: Size) -> List<(Int, Int, Int)> {
  candidates(at, slot_count)
    .map(it => (Int(it.stretch.start), Int(it.stretch.end), Int(it.capacity)))
}

test "stretches double around the point, and wider ones are kept emptier" {
  expect described(100, 200)
    == [(92, 108, 16), (84, 116, 31), (68, 132, 58), (36, 164, 109), (13, 188, 140)]
}

test "stretches stay inside the file" {
  expect described(0, 64) == [(0, 16, 16), (0, 32, 29), (0, 56, 45)]
  expect described(64, 64) == [(48, 64, 16), (32, 64, 29), (8, 64, 45)]
}

expect not is_over_limit(70, 100) and is_over_limit(71, 100)
