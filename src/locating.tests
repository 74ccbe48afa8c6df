import io
import system { FakeDisk }
import ./scanning { Scan }
import ./slots { Placed, saved }

with Fs, Disk, FileInfo, FileControl = FakeDisk.new()

type Slot = Int where 0 <= it < 100

test "a scan and a search agree with a list, wherever the blanks are" (
  used: Set<Slot>,
  from: Slot,
) {
  places = used.keys().sorted().map(slot => Size(slot))
  var file = saved(places)
  var seen = List<Size>()
  var scan = Scan.new(Stretch { start: from, end: 100 })
  while scan.next_entry(file) is some(Placed { slot, line }) {
    expect line == slot.zero_pad(3)
    seen.push(slot)
  }

  expect seen == places.filter(slot => slot >= from)

  last_before = places.last_where(slot => slot < from) else -1
  expect boundary(edit file, from.zero_pad(3)) == last_before + 1
}

type Step = fill(Slot) | clear(Slot) | seek(Slot)

test "searches agree with a list, though slots are written among the blanks that they've read" (
  steps: List<Step>,
) {
  _ = saved([])
  var file = Slots.of(io.open_to_write("index")), used = Set<Int>()
  for step in steps {
    match step {
      :fill(slot) => {
        file.write(slot, slot.zero_pad(3))
        _ = used.add(slot)
      }
      :clear(slot) => {
        file.write(slot, "")
        _ = used.swap_remove(slot)
      }
      :seek(slot) => {
        start = (used.keys().filter(other => other < slot).max() else -1) + 1
        end = used.keys().filter(other => other > slot).min() else 100
        expect locate(edit file, slot.zero_pad(3))
          == if used.has(slot) { :filed(slot) } else { :absent(Stretch { start, end }) }
      }
    }
  }
}
