// Decides where to make room for a new line. This only reads the file.
import ./activity { Activity }
import ./fullness
import ./layout { Stretch }
import ./slots { Placed, Scan, Slots }

// A stretch as it would be with the new line. `places` has the slots of the entries that are there
// now, and `new_rank` is how many of those sort before the new one. `is_busy` covers them and
// the new one.
pub type Survey {
  pub readonly stretch: Stretch,
  pub readonly places: List<Size>,
  pub readonly new_rank: Size,
  pub readonly is_busy: List<Bool>,
} where new_rank <= places.size and is_busy.size == places.size + 1
  claim layout.is_arrangement(@places, @stretch)

pub fn Survey.count(self) -> Size { @places.size + 1 }

// Returns a slot in `stretch` for the new line, and one for each of the others.
pub fn Survey.spread_over(self, stretch: Stretch) -> (Size, List<Size>) {
  claim result.1.size == @places.size and layout.is_arrangement(result.1, stretch)
  claim stretch.has(result.0) and not result.1.has(result.0)
  claim every rank, slot in result.1 { (slot < result.0) == (rank < @new_rank) }

  var targets = layout.spread(stretch, @is_busy)
  new_slot = targets.remove(@new_rank)
  (new_slot, targets)
}

fn survey(file: Slots, stretch: Stretch, at: Size, recent: Set<Text>) -> Survey {
  var places = List<Size>(), is_busy = List<Bool>()
  var scan = Scan.new(stretch)
  while file.next_entry(edit scan) is some(Placed { slot, line }) {
    invariant layout.is_arrangement(places, stretch)

    push_in_order(edit places, slot, stretch)
    is_busy.push(recent.has(line))
  }

  new_rank = places.count(slot => slot < at)
  is_busy.insert(new_rank, true)
  Survey { stretch, places, new_rank, is_busy }
}

fn push_in_order(edit places: List<Size>, slot: Size, stretch: Stretch) {
  require stretch.has(slot), places.is_empty() or places[places.size - 1] < slot
  claim if layout.is_arrangement(old places, stretch) { layout.is_arrangement(places, stretch) }

  places.push(slot)
}

pub type Room = blank(Size) | respread(Survey) | grow(Survey)

// `gap` is all the blanks between the entries that the new line belongs between, which may be none.
// `activity` already includes that line. Its count is corrected if the file has to be counted.
pub fn find(file: Slots, gap: Stretch, edit activity: Activity) -> Room {
  slot_count = file.header.slot_count
  recent = Set.of(activity.recent)
  if activity.entry_count is some(count) and not fullness.is_over_limit(count, slot_count) {
    if find_nearby(file, gap, recent) is some(nearby) { return nearby }
  }

  // Only a true count can justify a rewrite.
  whole = survey(file, file.all(), gap.start, recent)
  activity.entry_count = whole.count()
  if fullness.is_over_limit(whole.count(), slot_count) { return :grow(whole) }
  find_nearby(file, gap, recent) else panic("a file within its limit has a stretch with room")
}

fn find_nearby(file: Slots, gap: Stretch, recent: Set<Text>) -> Room? {
  if gap.size() > 0 { return :blank(gap.start + gap.size() / 2) }

  for candidate in fullness.candidates(gap.start, file.header.slot_count) {
    surveyed = survey(file, candidate.stretch, gap.start, recent)
    if surveyed.count() <= candidate.capacity { return :respread(surveyed) }
  }

  none
}
