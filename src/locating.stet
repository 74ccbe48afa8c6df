// The binary search that finds where a line belongs in the index file.
import ./contents { divides, is_blank_in, is_sorted }
import ./layout { Stretch }
import ./skipping { first_entry }
import ./slots { Slots }

// Returns the slot just after the last entry that sorts before `target`, or 0 if none does. This is
// a binary search in which a probe that lands on a blank moves on to the next entry.
pub fn boundary(edit file: Slots, target: Str) -> Size {
  claim if succeeds { result <= file.header.slot_count }
  claim every found: List<Text> {
    if succeeds
        and file.began_as(found)
        and (old file).remembers_truly(found)
        and is_sorted(file.lines(found)) {
      divides(file.lines(found), result, target)
        and (result == 0 or file.lines(found)[result - 1] != "")
    }
  }

  claim every found: List<Text> {
    if succeeds and file.began_as(found) and (old file).remembers_truly(found) {
      file.remembers_truly(found)
    }
  }

  var low: Size = 0, high = file.header.slot_count
  while low < high {
    invariant low <= high <= file.header.slot_count
    invariant every found: List<Text> {
      lines = file.lines(found)
      if file.began_as(found) and (old file).remembers_truly(found) and is_sorted(lines) {
        (low == 0 or (lines[low - 1] != "" and lines[low - 1] < target))
          and every slot in high..lines.size { lines[slot] == "" or lines[slot] >= target }
      }
    }

    invariant every found: List<Text> {
      if file.began_as(found) and (old file).remembers_truly(found) { file.remembers_truly(found) }
    }

    middle = low + (high - low) / 2
    if first_entry(edit file, Stretch { start: middle, end: high }) is some(probe)
        and probe.line < target {
      low = probe.slot + 1
    } else {
      high = middle
    }
  }

  low
}

// Where a line is, or else all the blanks between the entries that it belongs between, which may be
// none.
pub type Place = filed(slot: Size) | absent(gap: Stretch)

pub fn locate(edit file: Slots, line: Str) -> Place {
  claim if succeeds and result is :absent(gap) { gap.end <= file.header.slot_count }
  claim every found: List<Text> {
    lines = file.lines(found)
    if succeeds
        and file.began_as(found)
        and (old file).remembers_truly(found)
        and is_sorted(lines) {
      match result {
        :filed(slot) => line != "" and lines.get(slot) == line
        :absent(gap) => is_blank_in(lines, gap.start, gap.end)
          and divides(lines, gap.start, line)
          and (line == "" or not lines.has(line))
      }
    }
  }

  claim every found: List<Text> {
    if succeeds and file.began_as(found) and (old file).remembers_truly(found) {
      file.remembers_truly(found)
    }
  }

  at = boundary(edit file, line)
  next = first_entry(edit file, Stretch { start: at, end: file.all().end })
  if next is some(same) and same.line == line { return :filed(same.slot) }
  :absent(Stretch { start: at, end: next?.slot else file.all().end })
}
