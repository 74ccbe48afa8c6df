// Where entries go among the file's slots. This is all arithmetic, and touches no file.

// The slots from `start` up to `end`, which isn't one of them.
pub data Stretch { start: Size, end: Size } where start <= end

pub fn Stretch.size(self) -> Size { @end - @start }

pub fn Stretch.has(self, slot: Int) -> Bool { @start <= slot < @end }

// These slots are all different, in order and inside the stretch.
pub spec fn is_arrangement(places: [Size], stretch: Stretch) -> Bool {
  (every slot in places { stretch.start <= slot < stretch.end }) and every i in 0..places.size {
    every j in i + 1..places.size { places[i] < places[j] }
  }
}

pub const min_slot_count = 64

// A new or rewritten file is half full.
pub fn slot_count_for(entry_count: Size) -> Size { max(2 * entry_count, min_slot_count) }

// Chooses a slot in the stretch for each of `count` entries, with the blanks shared out evenly.
pub fn spread(stretch: Stretch, count: Size) -> List<Size> {
  require count <= stretch.size()

  // Every entry gets a slot of its own, inside the stretch and in order.
  claim result.size == count and is_arrangement(result, stretch)

  blanks = stretch.size() - count
  var slots = List<Size>()
  for rank in 0..count {
    slots.push(stretch.start + rank + share(blanks, 2 * rank + 1, 2 * count))
  }

  slots
}

// Returns that fraction of `amount`, rounded down.
pub fn share(amount: Size, part: Int, whole: Int) -> Size {
  require 0 <= part <= whole, whole > 0

  amount.mul_div(part, whole, :floor) else never
}
