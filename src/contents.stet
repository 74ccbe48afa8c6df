// The words that claims use for what the file holds. `lines` has a line for each slot, and a blank
// slot's is "". None of this is built into the program.
import ./layout { Stretch }

// Each entry sorts before all the later ones, so none is there twice.
pub spec fn is_sorted(lines: [Text]) -> Bool {
  every i in 0..lines.size {
    every j in i + 1..lines.size { lines[i] == "" or lines[j] == "" or lines[i] < lines[j] }
  }
}

pub spec fn is_blank_in(lines: [Text], start: Int, end: Int) -> Bool {
  every slot in 0..lines.size {
    if start <= slot < end { lines[slot] == "" }
  }
}

// The entries above slot `at` are just those that sort before `line`.
pub spec fn divides(lines: [Text], at: Int, line: Str) -> Bool {
  every slot in 0..lines.size { lines[slot] == "" or (lines[slot] < line) == (slot < at) }
}

pub spec fn entry_count(lines: [Text], stretch: Stretch) -> Int {
  range_list(stretch.start, stretch.end).count(slot => (lines.get(slot) else "") != "")
}

// The stretch has an entry at each of these slots, and is otherwise blank.
pub spec fn has_entries_at(lines: [Text], stretch: Stretch, places: [Size]) -> Bool {
  stretch.end <= lines.size
    and every slot in stretch.start..stretch.end { (lines[slot] != "") == places.has(slot) }
}
