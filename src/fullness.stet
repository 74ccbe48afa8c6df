// How full the file, and each stretch of it, may get.
//
// A neighborhood may fill up completely. Wider stretches are held to less, down to 80% for the
// widest, so that respreading one leaves room in all its parts. The widest is seven eighths of the
// file, and 80% of that is the file's own limit. So a file that's within its limit always has a
// stretch with room, and never has to be rewritten whole.
import ./layout { Stretch }

pub const limit_percent = 70
const neighborhood_slots = 16

pub fn is_over_limit(entry_count: Size, slot_count: Size) -> Bool {
  claim result == (10 * entry_count > 7 * slot_count)

  100 * entry_count > limit_percent * slot_count
}

// A stretch that could be respread, if it would then have no more than `capacity` entries.
pub data Candidate { stretch: Stretch, capacity: Size } where capacity <= stretch.size()

// Returns the stretches around the point just before slot `at`, from the smallest to the widest.
pub fn candidates(at: Size, slot_count: Size) -> List<Candidate> {
  require at <= slot_count, slot_count >= layout.min_slot_count

  // Each is inside the file and around the point, and none is the whole file.
  claim every one in result {
    one.stretch.start <= at <= one.stretch.end <= slot_count
      and 8 * one.stretch.size() < 7 * slot_count + 8
  }

  claim every i in 1..result.size { result[i - 1].stretch.size() < result[i].stretch.size() }

  // The widest could hold all the entries of a file that's within its limit.
  claim result.size > 0 and 10 * result[result.size - 1].capacity >= 7 * slot_count

  widest = slot_count - slot_count / 8
  var sizes = List<Size>(), size = neighborhood_slots
  while size < widest {
    sizes.push(size)
    size *= 2
  }

  var found = List<Candidate>()
  for level, smaller in sizes {
    kept_blank = layout.share(smaller, level, 5 * sizes.size)
    found.push(Candidate {
      stretch: around(at, smaller, slot_count),
      capacity: smaller - kept_blank,
    })
  }

  found.push(Candidate { stretch: around(at, widest, slot_count), capacity: widest - widest / 5 })
  found
}

// The stretch is centered on the point, except near either end of the file.
fn around(at: Size, size: Size, slot_count: Size) -> Stretch {
  require size <= slot_count

  start = (at - size / 2).clamp(0, slot_count - size)
  Stretch { start, end: start + size }
}
