// Reads through the index file's slots in order.
import ./contents { is_blank_in }
import ./layout { Stretch }
import ./slots { Placed, Slots }

// A scan reads only a few slots at first, since most stop at the first entry.
const first_read_slots = 8
const max_read_slots = 1024

// Goes through a stretch's entries in order. `rest` is the part that it hasn't passed yet, and
// `bytes` has the slots in `buffered`. The file mustn't be written while one is in use.
pub type Scan {
  pub readonly rest: Stretch,
  buffered: Stretch = Stretch { start: 0, end: 0 },
  bytes: List<u8> = [],
  read_slots: Size = first_read_slots,
}

pub fn Scan.new(stretch: Stretch) -> Scan { Scan { rest: stretch } }

pub fn Scan.next_entry(edit self, file: Slots) -> Placed? {
  claim @rest.end == old @rest.end
  claim if succeeds and result is some(next) {
    (old @rest).has(next.slot) and @rest.start == next.slot + 1
  }

  // It passes over blanks, and nothing else.
  claim every found: List<Text> {
    if succeeds and file.began_as(found) and @rest.end <= found.size {
      is_blank_in(file.lines(found), old @rest.start, result?.slot else @rest.end)
        and if result is some(next) {
          next.line != "" and file.lines(found)[next.slot] == next.line
        }
    }
  }

  width = file.header.width
  while @rest.size() > 0 {
    // Each slot that it has passed so far was blank.
    invariant every found: List<Text> {
      if file.began_as(found) and @rest.end <= found.size {
        is_blank_in(file.lines(found), old @rest.start, @rest.start)
      }
    }

    slot = @rest.start
    if not @buffered.has(slot) {
      @buffered = Stretch { start: slot, end: slot + min(@read_slots, @rest.size()) }
      @bytes = file.read_bytes(slot, @buffered.size())
      @read_slots = min(2 * @read_slots, max_read_slots)
    }

    @rest.start += 1
    at = (slot - @buffered.start) * width
    line = file.decode(slot, @bytes[at..at + width])
    if not line.is_empty() { return Placed { slot, line } }
  }

  none
}
