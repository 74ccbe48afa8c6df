test "entries that move up go first, and each makes way for the next" {
  var plan = Plan.new(Stretch { start: 0, end: 10 }, [3, 4, 5, 6, 7], [1, 3, 5, 7, 9])
  var moves = List<(Int, Int)>()
  while plan.next_move() is some(move) { moves.push((move.from, move.to)) }
  expect moves == [(3, 1), (4, 3), (7, 9), (6, 7)]
}
