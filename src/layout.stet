// Where entries go among the file's slots. This is all arithmetic, and touches no file.

// The slots from `start` up to `end`, which isn't one of them.
pub data Stretch { start: Size, end: Size } where start <= end

pub fn Stretch.size(self) -> Size { @end - @start }

pub fn Stretch.has(self, slot: Int) -> Bool { @start <= slot < @end }

// These slots are all different, in order and inside the stretch.
pub spec fn is_arrangement(places: [Size], stretch: Stretch) -> Bool {
  (every slot in places { stretch.start <= slot < stretch.end }) and every i in 0..places.size {
    every j in i + 1..places.size { places[i] < places[j] }
  }
}

// How many blanks come just before the entry of this rank, or after the last if there's no such
// one.
spec fn run_before(places: [Size], rank: Int, stretch: Stretch) -> Int {
  start = if places.get(rank - 1) is some(above) { above + 1 } else { stretch.start }
  (places.get(rank) else stretch.end) - start
}

pub const min_slot_count = 64

// A new or rewritten file is half full.
pub fn slot_count_for(entry_count: Size) -> Size { max(2 * entry_count, min_slot_count) }

// An entry is *busy* while it's one of this many latest additions.
pub const busy_count = 32

// A quiet entry weighs `busy_count`. Without a limit on the others, the blanks at a busy spot would
// grow with the file, and so would the time to read through them.
const max_weight = 128 * busy_count

// Chooses a slot in the stretch for each entry, given whether each is busy.
//
// An entry gets its share of the blanks, half on either side, by its weight. A busy one weighs more
// by the number of entries, up to `max_weight`. So a stretch with all the latest additions gives up
// to half its blanks to them and shares the rest evenly, and one with few is spread almost evenly.
pub fn spread(stretch: Stretch, is_busy: [Bool]) -> List<Size> {
  require is_busy.size <= stretch.size()

  // Every entry gets a slot of its own, inside the stretch and in order.
  claim result.size == is_busy.size and is_arrangement(result, stretch)

  // Commands read through blanks, so no run of them is over 128 times the average, plus one.
  claim every rank in 0..=result.size {
    (run_before(result, rank, stretch) - 1) * result.size <= 128 * (stretch.size() - result.size)
  }

  count = is_busy.size
  blanks = stretch.size() - count
  busy_weight = min(busy_count + count, max_weight)
  weights = is_busy.map(busy => if busy { busy_weight } else { busy_count })
  total = weights.sum()
  prove total >= busy_count * count
  var slots = List<Size>(), weight_before = 0, blanks_before = 0
  for rank, weight in weights {
    invariant blanks_before * total <= blanks * weight_before
    invariant weight_before == weights[..rank].sum() and slots.size == rank
    invariant blanks * (2 * weight_before - max_weight) <= (blanks_before + 1) * 2 * total
    invariant rank == 0 or slots[rank - 1] == stretch.start + rank - 1 + blanks_before
    invariant every i in 0..rank { (run_before(slots, i, stretch) - 1) * count <= 128 * blanks }

    spec earlier = blanks_before
    blanks_before = share(blanks, 2 * weight_before + weight, 2 * total)
    prove earlier <= blanks_before
    proof run_is_short(blanks, count, total, weight_before, earlier, blanks_before)
    slots.push(stretch.start + rank + blanks_before)
    weight_before += weight
  }

  proof run_is_short(blanks, count, total, total, blanks_before, blanks)
  slots
}

// Two neighbors' shares of the blanks are at most `max_weight` apart, out of `total`.
proof fn run_is_short(blanks: Int, count: Int, total: Int, weight: Int, earlier: Int, later: Int) {
  require blanks >= 0, count >= 0, total >= busy_count * count
  require blanks * (2 * weight - max_weight) <= (earlier + 1) * 2 * total
  require later * 2 * total <= blanks * (2 * weight + max_weight)
  claim (later - earlier - 1) * count <= 128 * blanks
}

// Returns that fraction of `amount`, rounded down.
pub fn share(amount: Size, part: Int, whole: Int) -> Size {
  require 0 <= part <= whole, whole > 0
  claim result <= amount and result * whole <= amount * part < (result + 1) * whole

  amount.mul_div(part, whole, :floor) else never
}
