// Decides where to make room for a new line. This only reads the file.
import ./activity { Activity }
import ./contents { belongs_at, entry_count, has_entries_at }
import ./fullness { Candidate }
import ./layout { Stretch }
import ./scanning { Scan }
import ./slots { Placed, Slots }

// A stretch as it would be with the new line, which belongs just before slot `at`. `places` has the
// slots of the entries that are there now, and `new_rank` is how many of those sort before the new
// one. `is_busy` covers them and the new one.
pub type Survey {
  pub readonly stretch: Stretch,
  pub readonly at: Size,
  pub readonly places: List<Size>,
  pub readonly new_rank: Size,
  pub readonly is_busy: List<Bool>,
} where new_rank <= places.size and is_busy.size == places.size + 1
  claim layout.is_arrangement(@places, @stretch)
  claim @stretch.start <= @at <= @stretch.end
  claim every rank, slot in @places { (slot < @at) == (rank < @new_rank) }

pub fn Survey.count(self) -> Size { @places.size + 1 }

// These lines are sorted, and it's true of them.
pub spec fn Survey.describes(self, lines: [Text]) -> Bool {
  contents.is_sorted(lines) and has_entries_at(lines, @stretch, @places)
}

// It's true of these lines, and was made for this new one.
pub spec fn Survey.is_for(self, lines: [Text], line: Str) -> Bool {
  has_entries_at(lines, @stretch, @places) and belongs_at(lines, @at, line)
}

// The stretch's entries in order, with the new line among them.
pub spec fn Survey.entries(self, lines: [Text], line: Text) -> [Text] {
  opaque

  claim result.size == @places.size + 1 and result[@new_rank] == line
  claim every rank, slot in @places {
    result[if rank < @new_rank { rank } else { rank + 1 }] == (lines.get(slot) else "")
  }

  claim every rank in 0..result.size {
    rank == @new_rank
      or result[rank]
        == (lines.get(@places[if rank < @new_rank { rank } else { rank - 1 }]) else "")
  }

  others = @places.map(slot => lines.get(slot) else "")
  others[..@new_rank] + [line] + others[@new_rank..]
}

// A survey of the whole file lists all of its entries, and the new line.
pub proof fn survey_lists_entries(survey: Survey, lines: [Text], line: Text) {
  require survey.is_for(lines, line), survey.stretch.start == 0, survey.stretch.end == lines.size
  claim contents.has_just(survey.entries(lines, line), lines + [line])
}

// With a blank slot in the new line's place, it lists just the entries.
pub proof fn survey_lists_old_entries(survey: Survey, lines: [Text]) {
  require survey.describes(lines), survey.stretch.start == 0, survey.stretch.end == lines.size
  claim contents.has_just(survey.entries(lines, ""), lines)
}

// Returns a slot in `stretch` for the new line, and one for each of the others.
pub fn Survey.spread_over(self, stretch: Stretch) -> (Size, List<Size>) {
  claim result.1.size == @places.size and layout.is_arrangement(result.1, stretch)
  claim stretch.has(result.0) and not result.1.has(result.0)
  claim every rank, slot in result.1 { (slot < result.0) == (rank < @new_rank) }

  var targets = layout.spread(stretch, @is_busy)
  new_slot = targets.remove(@new_rank)
  (new_slot, targets)
}

fn survey(file: Slots, stretch: Stretch, at: Size, recent: Set<Text>) -> Survey {
  proved require stretch.start <= at <= stretch.end <= file.header.slot_count
  claim if succeeds { result.stretch == stretch and result.at == at }
  claim every found: List<Text> {
    lines = file.lines(found)
    if succeeds and file.began_as(found) {
      has_entries_at(lines, stretch, result.places)
        and result.places.size == entry_count(lines, stretch)
    }
  }

  var places = List<Size>(), is_busy = List<Bool>(), new_rank: Size = 0
  var scan = Scan.new(stretch)
  while scan.next_entry(file) is some(Placed { slot, line }) {
    invariant stretch.start <= scan.rest.start and scan.rest.end == stretch.end

    spec passed = Stretch { start: stretch.start, end: scan.rest.start }

    invariant layout.is_arrangement(places, passed)
    invariant new_rank <= places.size
      and every rank, place in places { (place < at) == (rank < new_rank) }
    invariant every found: List<Text> {
      lines = file.lines(found)
      if file.began_as(found) {
        has_entries_at(lines, passed, places) and places.size == entry_count(lines, passed)
      }
    }

    places.push(slot)
    is_busy.push(recent.has(line))
    if slot < at { new_rank += 1 }
  }

  is_busy.insert(new_rank, true)
  Survey { stretch, at, places, new_rank, is_busy }
}

pub type Room = blank(Size) | respread(Survey) | grow(Survey)

spec fn has_room(lines: [Text], candidate: Candidate) -> Bool {
  entry_count(lines, candidate.stretch) + 1 <= candidate.capacity
}

// The stretch is one of the candidates and has room, and none of the smaller ones has.
pub spec fn is_smallest_with_room(
  lines: [Text],
  candidates: [Candidate],
  stretch: Stretch,
) -> Bool {
  (any one in candidates { one.stretch == stretch and has_room(lines, one) })
    and every one in candidates {
      one.stretch.size() >= stretch.size() or not has_room(lines, one)
    }
}

// This is the least work that makes room for a line in `gap`, and any survey in it is true.
pub spec fn Room.suits(self, lines: [Text], gap: Stretch, candidates: [Candidate]) -> Bool {
  match self {
    :blank(slot) => gap.has(slot)
    :respread(survey) => gap.size() == 0
      and survey.at == gap.start
      and has_entries_at(lines, survey.stretch, survey.places)
      and is_smallest_with_room(lines, candidates, survey.stretch)
    :grow(survey) => survey.at == gap.start
      and survey.stretch.start == 0
      and survey.stretch.end == lines.size
      and has_entries_at(lines, survey.stretch, survey.places)
      and survey.places.size == entry_count(lines, survey.stretch)
  }
}

// `gap` is all the blanks between the entries that the new line belongs between, which may be none.
// `activity` already includes that line. Its count is corrected if the file has to be counted.
pub fn find(file: Slots, gap: Stretch, edit activity: Activity) -> Room {
  proved require gap.end <= file.header.slot_count
  claim every found: List<Text> {
    if succeeds and file.began_as(found) {
      result.suits(file.lines(found), gap, fullness.candidates(gap.start, file.header.slot_count))
    }
  }

  claim if succeeds and result is :grow(whole) {
    whole.stretch == file.all() and 10 * (whole.places.size + 1) > 7 * file.header.slot_count
  }

  claim if succeeds and result is :respread(part) {
    8 * part.stretch.size() < 7 * file.header.slot_count + 8
  }

  // The next addition doesn't have to count again.
  claim if succeeds { activity.entry_count is not none }

  slot_count = file.header.slot_count
  candidates = fullness.candidates(gap.start, slot_count)
  recent = Set.of(activity.recent)
  if activity.entry_count is some(count) and not fullness.is_over_limit(count, slot_count) {
    if find_nearby(file, gap, candidates, recent) is some(nearby) { return nearby }
  }

  // Only a true count can justify a rewrite.
  whole = survey(file, file.all(), gap.start, recent)
  activity.entry_count = whole.count()
  if fullness.is_over_limit(whole.count(), slot_count) { return :grow(whole) }
  find_nearby(file, gap, candidates, recent)
    else panic("a file within its limit has a stretch with room")
}

// The same, for the new reading of the entry at `old_slot`. That leaves the file as full as it was,
// so there's no need to know how full, unless no stretch has room.
pub fn find_for_correction(
  file: Slots,
  gap: Stretch,
  old_slot: Size,
  edit activity: Activity,
) -> Room {
  proved require gap.end <= file.header.slot_count
  claim every found: List<Text> {
    if succeeds and file.began_as(found) {
      result.suits(
        file.lines(found),
        gap,
        fullness.candidates_without(old_slot, gap.start, file.header.slot_count),
      )
    }
  }

  claim if succeeds and result is :grow(whole) {
    whole.stretch == file.all() and 10 * whole.places.size > 7 * file.header.slot_count
  }

  slot_count = file.header.slot_count
  candidates = fullness.candidates_without(old_slot, gap.start, slot_count)
  recent = Set.of(activity.recent)
  if find_nearby(file, gap, candidates, recent) is some(nearby) { return nearby }

  // A stale count has let the file pass its limit, so it should have grown already.
  whole = survey(file, file.all(), gap.start, recent)
  activity.entry_count = whole.places.size
  if fullness.is_over_limit(whole.places.size, slot_count) { return :grow(whole) }
  panic("a file within its limit has a stretch with room")
}

fn find_nearby(file: Slots, gap: Stretch, candidates: [Candidate], recent: Set<Text>) -> Room? {
  proved require gap.end <= file.header.slot_count
  proved require fullness.are_nested(candidates, gap.start, file.header.slot_count)
  claim every found: List<Text> {
    if succeeds and file.began_as(found) and result is some(room) {
      room.suits(file.lines(found), gap, candidates)
    }
  }

  claim if succeeds { result is not some(:grow(_)) }
  claim if succeeds and result is some(:respread(part)) {
    8 * part.stretch.size() < 7 * file.header.slot_count + 8
  }

  if gap.size() > 0 { return :blank(gap.start + gap.size() / 2) }

  for tried, candidate in candidates {
    invariant every found: List<Text> {
      if file.began_as(found) {
        every i in 0..tried { not has_room(file.lines(found), candidates[i]) }
      }
    }

    surveyed = survey(file, candidate.stretch, gap.start, recent)
    if surveyed.count() <= candidate.capacity { return :respread(surveyed) }
  }

  none
}
