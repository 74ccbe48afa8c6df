// How full the file, and each stretch of it, may get.
//
// A neighborhood may fill up completely. Wider stretches are held to less, down to 80% for the
// widest, so that respreading one leaves room in all its parts. The widest is seven eighths of the
// file, and 80% of that is the file's own limit. So a file that's within its limit always has a
// stretch with room, and never has to be rewritten whole.
import ./layout { Stretch }

pub const limit_percent = 70
const neighborhood_slots = 16

pub fn is_over_limit(entry_count: Size, slot_count: Size) -> Bool {
  claim result == (10 * entry_count > 7 * slot_count)

  100 * entry_count > limit_percent * slot_count
}

// A stretch that could be respread, if it would then have no more than `capacity` entries.
pub data Candidate { stretch: Stretch, capacity: Size } where capacity <= stretch.size()

// Each is inside the file and around the point, none is the whole file, and each is wider than the
// last.
pub spec fn are_nested(candidates: [Candidate], at: Int, slot_count: Int) -> Bool {
  (every one in candidates {
    one.stretch.start <= at <= one.stretch.end <= slot_count
      and 8 * one.stretch.size() < 7 * slot_count + 8
  })
    and every j in 0..candidates.size {
      every i in 0..j { candidates[i].stretch.size() < candidates[j].stretch.size() }
    }
}

// Returns the stretches around the point just before slot `at`, from the smallest to the widest.
pub fn candidates(at: Size, slot_count: Size) -> List<Candidate> {
  require at <= slot_count, slot_count >= layout.min_slot_count

  claim are_nested(result, at, slot_count)

  // They start at 16 slots and skip no size, and any that would be at most 80% full has room.
  claim result.size > 0 and result[0].stretch.size() == 16 and result[0].capacity == 16
  claim every i in 1..result.size { result[i].stretch.size() <= 2 * result[i - 1].stretch.size() }
  claim every one in result { 5 * one.capacity >= 4 * one.stretch.size() }

  // The widest could hold all the entries of a file that's within its limit.
  claim result.size > 0 and 10 * result[result.size - 1].capacity >= 7 * slot_count

  widest = slot_count - slot_count / 8
  sizes = sizes_below(widest)
  var found = List<Candidate>()
  for level, smaller in sizes {
    invariant found.size == level and every i, one in found {
      one.stretch.size() == sizes[i]
        and one.stretch.start <= at <= one.stretch.end <= slot_count
        and 5 * one.capacity >= 4 * sizes[i]
    }

    invariant level == 0 or found[0].capacity == sizes[0]

    kept_blank = layout.share(smaller, level, 5 * sizes.size)
    found.push(Candidate {
      stretch: around(at, smaller, slot_count),
      capacity: smaller - kept_blank,
    })
  }

  found.push(Candidate { stretch: around(at, widest, slot_count), capacity: widest - widest / 5 })
  found
}

// The same, for a correction. The entry at `old_slot` doesn't count toward a stretch's fullness,
// but it keeps that slot until the new reading has one.
pub fn candidates_without(old_slot: Size, at: Size, slot_count: Size) -> List<Candidate> {
  require at <= slot_count, slot_count >= layout.min_slot_count
  claim are_nested(result, at, slot_count)

  // They're the stretches that an addition tries, and each has room whenever it would for that.
  claim result.size == candidates(at, slot_count).size
    and every i, one in candidates(at, slot_count) {
      result[i].stretch == one.stretch and one.capacity <= result[i].capacity <= one.capacity + 1
    }

  candidates(at, slot_count).map(one => {
    if not one.stretch.has(old_slot) { return one }
    Candidate { stretch: one.stretch, capacity: min(one.capacity + 1, one.stretch.size()) }
  })
}

fn sizes_below(widest: Size) -> List<Size> {
  require widest > neighborhood_slots
  claim result.size > 0
    and result[0] == neighborhood_slots
    and widest <= 2 * result[result.size - 1]
  claim every size in result { neighborhood_slots <= size < widest }
  claim every i in 1..result.size { result[i] == 2 * result[i - 1] }

  var sizes = List<Size>(), size = neighborhood_slots
  while size < widest {
    sizes.push(size)
    size *= 2
  }

  sizes
}

// The stretch is centered on the point, except near either end of the file.
fn around(at: Size, size: Size, slot_count: Size) -> Stretch {
  require size <= slot_count
  claim result.size() == size and result.end <= slot_count
  claim if at <= slot_count { result.start <= at <= result.end }

  start = (at - size / 2).clamp(0, slot_count - size)
  Stretch { start, end: start + size }
}
