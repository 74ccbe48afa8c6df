type Slot = Int where 0 <= it < 200
type Step = add(Slot, Slot) | remove(Slot)

test "the runs have no slot that a plain list lacks, and keep a long one whole" (
  steps: List<Step>,
) {
  var blanks = Blanks.new(), is_blank = List.filled(200, false)
  for step in steps {
    match step {
      :add(one, other) => {
        stretch = Stretch { start: min(one, other), end: max(one, other) }
        blanks.add(stretch)
        for slot in stretch.start..stretch.end { is_blank[slot] = true }
        if stretch.size() >= min_run_slots {
          expect blanks.run_from(stretch.start) is some(run)
            and run.start <= stretch.start
            and run.end >= stretch.end
        }
      }
      :remove(slot) => {
        blanks.remove(slot)
        is_blank[slot] = false
      }
    }

    for slot in 0..200 {
      expect is_blank[slot] or blanks.run_from(slot)?.has(slot) != true
    }
  }
}

test "filling a slot keeps the blanks on both sides of it" {
  var blanks = Blanks.new()
  blanks.add(Stretch { start: 10, end: 110 })
  blanks.remove(60)
  expect blanks.runs == [Stretch { start: 10, end: 60 }, Stretch { start: 61, end: 110 }]
}
