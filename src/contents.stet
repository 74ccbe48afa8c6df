// The words that claims use for what the file holds. `lines` has a line for each slot, and a blank
// slot's is "". None of this is built into the program.
import ./layout { Stretch, is_arrangement }

// Each entry sorts before all the later ones, so none is there twice.
pub spec fn is_sorted(lines: [Text]) -> Bool {
  every i in 0..lines.size {
    every j in i + 1..lines.size { lines[i] == "" or lines[j] == "" or lines[i] < lines[j] }
  }
}

pub spec fn is_blank_in(lines: [Text], start: Int, end: Int) -> Bool {
  every slot in 0..lines.size {
    if start <= slot < end { lines[slot] == "" }
  }
}

// The entries above slot `at` are just those that sort before `line`.
pub spec fn divides(lines: [Text], at: Int, line: Str) -> Bool {
  every slot in 0..lines.size { lines[slot] == "" or (lines[slot] < line) == (slot < at) }
}

pub spec fn entry_count(lines: [Text], stretch: Stretch) -> Int {
  range_list(stretch.start, stretch.end).count(slot => (lines.get(slot) else "") != "")
}

// The stretch has an entry at each of these slots, and is otherwise blank.
pub spec fn has_entries_at(lines: [Text], stretch: Stretch, places: [Size]) -> Bool {
  stretch.end <= lines.size
    and every slot in stretch.start..stretch.end { (lines[slot] != "") == places.has(slot) }
}

// The file is sorted, and has each of these entries exactly once and no others. Blanks don't count.
pub spec fn has_just(lines: [Text], entries: [Text]) -> Bool {
  opaque
  is_sorted(lines)
    and (every entry in entries {
      entry == "" or any line in lines { line == entry }
    })
    and (every line in lines {
      line == "" or any entry in entries { line == entry }
    })
}

// Leaves out each line that's the same as any earlier one.
pub spec fn without_repeats(lines: [Text]) -> [Text] {
  claim result.size <= lines.size and result.all_distinct(line => line)
  claim every line: Text { result.has(line) == lines.has(line) }

  last = lines.last() else return []
  earlier = lines[..lines.size - 1]
  if earlier.has(last) { without_repeats(earlier) } else { without_repeats(earlier) + [last] }
}

// `after` has `line` at `slot`, and the entries of `before`, each once and in order.
pub spec fn is_filed(after: [Text], before: [Text], line: Text, slot: Int) -> Bool {
  has_just(after, before + [line]) and after.get(slot) == line
}

// The file is sorted and no shorter or longer. `removed` is gone, `added` is there unless it's
// blank, and every other entry is there just if it was before.
pub spec fn is_changed(after: [Text], before: [Text], removed: Text, added: Text) -> Bool {
  after.size == before.size and is_sorted(after) and every line: Text {
    line == "" or after.has(line) == (line == added or (before.has(line) and line != removed))
  }
}

// `slot` is a blank that's ready for `line`, in a file that still has just the entries of `before`.
pub spec fn has_room_for(after: [Text], before: [Text], line: Text, slot: Int) -> Bool {
  has_just(after, before) and belongs_at(after, slot, line) and after.get(slot) == ""
}

// The file is sorted, and `line` is a new entry that belongs just before slot `at`.
pub spec fn belongs_at(lines: [Text], at: Int, line: Str) -> Bool {
  is_sorted(lines) and line != "" and not lines.has(line) and divides(lines, at, line)
}

// `after` is `before` with the stretch's entries carried from the slots `from` to the slots `to`.
pub spec fn is_moved(
  after: [Text],
  before: [Text],
  stretch: Stretch,
  from: [Size],
  to: [Size],
) -> Bool {
  opaque
  after.size == before.size
    and from.size == to.size
    and is_arrangement(from, stretch)
    and is_arrangement(to, stretch)
    and has_entries_at(before, stretch, from)
    and has_entries_at(after, stretch, to)
    and (every rank in 0..to.size { after[to[rank]] == before[from[rank]] })
    and (every slot in 0..after.size {
      stretch.start <= slot < stretch.end or after[slot] == before[slot]
    })
}

// Moving entries within a stretch, none past another, loses and repeats nothing.
pub proof fn moving_keeps_entries(
  after: [Text],
  before: [Text],
  stretch: Stretch,
  from: [Size],
  to: [Size],
) {
  about is_moved(after, before, stretch, from, to)
  claim if is_sorted(before) and is_moved(after, before, stretch, from, to) {
    has_just(after, before)
  }
}

// If the entries around a new line end up on the same sides of `new_slot`, it belongs there.
pub proof fn moving_keeps_place(
  after: [Text],
  before: [Text],
  stretch: Stretch,
  from: [Size],
  to: [Size],
  at: Int,
  new_slot: Int,
  line: Str,
) {
  require belongs_at(before, at, line), is_moved(after, before, stretch, from, to)
  require stretch.start <= at <= stretch.end, stretch.start <= new_slot < stretch.end
  require every rank in 0..to.size { (from[rank] < at) == (to[rank] < new_slot) }
  claim belongs_at(after, new_slot, line) and has_just(after, before)
}

// Writing a new line in a blank where it belongs adds just that entry.
pub proof fn filling_a_blank(lines: [Text], entries: [Text], slot: Int, line: Text) {
  require has_just(lines, entries),
    belongs_at(lines, slot, line),
    0 <= slot < lines.size,
    lines[slot] == ""
  claim has_just(lines.with_item_at(slot, line), entries + [line])
}

// One more entry goes from slot `left` to the blank slot `taken`, which turns `was` into `to`.
pub proof fn one_more_move(
  now: [Text],
  before: [Text],
  stretch: Stretch,
  from: [Size],
  was: [Size],
  to: [Size],
  left: Int,
  taken: Int,
) {
  about is_moved(now, before, stretch, from, was),
    is_arrangement(to, stretch),
    now.with_item_at(taken, now[left])

  require is_moved(now, before, stretch, from, was),
    is_arrangement(to, stretch),
    to.size == was.size
  require was.has(left),
    not was.has(taken),
    stretch.start <= taken < stretch.end,
    stretch.start <= left < stretch.end
  require every rank in 0..to.size {
    to[rank] == if was[rank] == left { taken } else { was[rank] }
  }

  claim is_moved(
    now.with_item_at(taken, now[left]).with_item_at(left, ""),
    before,
    stretch,
    from,
    to,
  )
}

// A new file that has sorted entries at rising places, and is otherwise blank, has just those.
pub proof fn laying_out(lines: [Text], places: [Size], in_order: [Text], entries: [Text]) {
  require has_just(in_order, entries), places.size == in_order.size
  require every j in 0..places.size {
    places[j] < lines.size and every i in 0..j { places[i] < places[j] }
  }

  require every rank, slot in places { lines[slot] == in_order[rank] }
  require every slot in 0..lines.size {
    lines[slot] == "" or any place in places { place == slot }
  }

  claim has_just(lines, entries)
}

// However the repeats are taken out, the same number of lines is left.
pub proof fn counting_each_once(merged: [Text], given: [Text]) {
  require merged.all_distinct(line => line),
    every line: Text { merged.has(line) == given.has(line) }
  claim merged.size == without_repeats(given).size

  pigeonhole(merged, line => line, without_repeats(given))
  pigeonhole(without_repeats(given), line => line, merged)
}

// Lines with the same prefix are next to each other, so the first without it ends a search.
pub proof fn prefix_is_contiguous(prefix: [u8], first: [u8], middle: [u8], last: [u8]) {
  claim if first.starts_with(prefix) and last.starts_with(prefix) and first <= middle <= last {
    middle.starts_with(prefix)
  }
}
