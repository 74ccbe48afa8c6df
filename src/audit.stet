// Reads a whole index, to see that it's as this program would have left it.
import ./entry { Entry }
import ./filing { Filing }
import ./slots { Placed, Scan, Slots, damage_at }

// Returns the number of entries, or fails at the first line that's wrong.
pub fn count_entries(file: Slots, filing: Filing) -> Int {
  var count = 0, previous = ""
  var scan = Scan.new(file.all())
  while file.next_entry(edit scan) is some(Placed { slot, line }) {
    found = Entry.from_line(line) else fail damage_at(slot, "isn't an entry")
    expected = filing.line(found) catch refusal {
      fail damage_at(slot, "isn't an entry: {refusal.message}")
    }

    if line != expected { fail damage_at(slot, "is under the wrong key") }
    if line == previous { fail damage_at(slot, "repeats an entry") }
    if line < previous { fail damage_at(slot, "is out of order") }
    previous = line
    count += 1
  }

  count
}
