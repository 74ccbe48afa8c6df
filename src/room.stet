// Decides where to make room for a new line. This only reads the file.
import ./fullness
import ./layout { Stretch }
import ./slots { Slots }

// A stretch as it would be with the new line. `places` has the slots of the entries that are there
// now, and `new_rank` is how many of those sort before the new one.
pub data Survey { stretch: Stretch, places: List<Size>, new_rank: Size }

pub fn Survey.count(self) -> Size { @places.size + 1 }

// Returns a slot in `stretch` for the new line, and one for each of the others.
pub fn Survey.spread_over(self, stretch: Stretch) -> (Size, List<Size>) {
  var targets = layout.spread(stretch, @count())
  new_slot = targets.remove(@new_rank)
  (new_slot, targets)
}

fn survey(file: Slots, stretch: Stretch, at: Size) -> Survey {
  var places = List<Size>()
  file.scan(stretch, (slot, _) => {
    places.push(slot)
    :go_on
  })

  Survey { stretch, new_rank: places.count(slot => slot < at), places }
}

pub type Room = blank(Size) | respread(Survey) | grow(Survey)

// `gap` is all the blanks between the entries that the new line belongs between, which may be none.
pub fn find(file: Slots, gap: Stretch) -> Room {
  if gap.size() > 0 { return :blank(gap.start + gap.size() / 2) }

  for candidate in fullness.candidates(gap.start, file.header.slot_count) {
    surveyed = survey(file, candidate.stretch, gap.start)
    if surveyed.count() <= candidate.capacity { return :respread(surveyed) }
  }

  :grow(survey(file, file.all(), gap.start))
}
