// Where entries go among the file's slots. This is all arithmetic, and touches no file.

// The slots from `start` up to `end`, which isn't one of them.
pub data Stretch { start: Size, end: Size } where start <= end

pub fn Stretch.size(self) -> Size { @end - @start }

pub fn Stretch.has(self, slot: Int) -> Bool { @start <= slot < @end }

// These slots are all different, in order and inside the stretch.
pub spec fn is_arrangement(places: [Size], stretch: Stretch) -> Bool {
  (every slot in places { stretch.start <= slot < stretch.end }) and every i in 0..places.size {
    every j in i + 1..places.size { places[i] < places[j] }
  }
}

// How many blanks come just before the entry of this rank, or after the last if there's no such
// one.
spec fn run_before(places: [Size], rank: Int, stretch: Stretch) -> Int {
  start = if places.get(rank - 1) is some(above) { above + 1 } else { stretch.start }
  (places.get(rank) else stretch.end) - start
}

pub const min_slot_count = 64

// A new or rewritten file is half full.
pub fn slot_count_for(entry_count: Size) -> Size { max(2 * entry_count, min_slot_count) }

// An entry is *busy* while it's one of this many latest additions.
pub const busy_count = 32

// Chooses a slot in the stretch for each entry, given whether each is busy.
//
// An entry gets its share of the blanks, half on either side, by its weight. A busy one weighs more
// by the number of entries. So a stretch with all the latest additions gives half its blanks to
// them and shares the other half evenly, and one with few of them is spread almost evenly.
pub fn spread(stretch: Stretch, is_busy: [Bool]) -> List<Size> {
  require is_busy.size <= stretch.size()

  // Every entry gets a slot of its own, inside the stretch and in order.
  claim result.size == is_busy.size and is_arrangement(result, stretch)

  // Commands read through blanks, so no run of them is over 128 times the average, rounded up.
  claim every rank in 0..=result.size {
    (run_before(result, rank, stretch) - 1) * result.size <= 128 * (stretch.size() - result.size)
  }

  count = is_busy.size
  blanks = stretch.size() - count
  weights = is_busy.map(busy => if busy { busy_count + count } else { busy_count })
  total = weights.sum()
  var slots = List<Size>(), weight_before = 0, blanks_before = 0
  for rank, weight in weights {
    invariant blanks_before * total <= blanks * weight_before
    invariant every slot in slots { slot < stretch.start + rank + blanks_before }

    spec earlier = blanks_before
    blanks_before = share(blanks, 2 * weight_before + weight, 2 * total)
    prove earlier <= blanks_before
    slots.push(stretch.start + rank + blanks_before)
    weight_before += weight
  }

  slots
}

// Returns that fraction of `amount`, rounded down.
pub fn share(amount: Size, part: Int, whole: Int) -> Size {
  require 0 <= part <= whole, whole > 0
  claim result <= amount and result * whole <= amount * part < (result + 1) * whole

  amount.mul_div(part, whole, :floor) else never
}
