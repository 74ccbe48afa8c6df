// Reads a whole index, to see that it's as this program would have left it.
import ./contents { entry_count, is_sorted }
import ./entry { Entry }
import ./filing { Filing }
import ./layout { Stretch }
import ./scanning { Scan }
import ./slots { Placed, Slots, damage_at }

// Returns the number of entries, or fails at the first line that's wrong.
pub fn count_entries(file: Slots, filing: Filing) -> Int {
  // A file is only called sound if it's sorted and repeats nothing, and the count is exact.
  claim every found: List<Text> {
    lines = file.lines(found)
    if succeeds and file.began_as(found) {
      is_sorted(lines) and result == entry_count(lines, file.all())
    }
  }

  file.check_header()

  var count = 0, previous = ""
  var scan = Scan.new(file.all())
  while scan.next_entry(file) is some(Placed { slot, line }) {
    invariant every found: List<Text> {
      lines = file.lines(found)
      if file.began_as(found) {
        count == entry_count(lines, Stretch { start: 0, end: scan.rest.start })
          and every j in 0..scan.rest.start {
            lines[j] == ""
              or (lines[j] <= previous
                and every i in 0..j { lines[i] == "" or lines[i] < lines[j] })
          }
      }
    }

    entry = Entry.from_line(line) else fail damage_at(slot, "isn't an entry")
    expected = filing.line(entry) catch refusal {
      fail damage_at(slot, "isn't an entry: {refusal.message}")
    }

    if line != expected { fail damage_at(slot, "is under the wrong key") }
    if line == previous { fail damage_at(slot, "repeats an entry") }
    if line < previous { fail damage_at(slot, "is out of order") }
    previous = line
    count += 1
  }

  count
}
