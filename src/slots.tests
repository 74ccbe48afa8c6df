import system { FakeDisk }
import ./saving

with Fs, Disk, FileInfo, FileControl = FakeDisk.new()

const header = Header { width: 64, slot_count: 100, variants_checksum: 0xabc }

type Slot = Int where 0 <= it < 100

// Each entry's line is its own slot's number.
fn saved(places: [Size]) -> Slots {
  _ = saving.save("index", header, places, rank => places[rank].zero_pad(3))
  Slots.of(io.open("index"))
}

test "the file is a header and lines of equal width" {
  expect saved([1, 99]).header == header
  text = io.read_text("index")
  expect text.lines().size == 101 and text.lines().all(line => line.size == 63)
  expect text.lines().first_items(4).map(line => line.trim())
    == ["# baptisms 1 width 64 slots 100 variants 00000abc", "", "001", ""]
}

test "a scan and a search agree with a list, wherever the blanks are" (
  used: Set<Slot>,
  from: Slot,
) {
  places = used.keys().sorted().map(slot => Size(slot))
  var slots = saved(places)
  var seen = List<Size>()
  var scan = Scan.new(Stretch { start: from, end: 100 })
  while slots.next_entry(edit scan) is some(Placed { slot, line }) {
    expect line == slot.zero_pad(3)
    seen.push(slot)
  }

  expect seen == places.filter(slot => slot >= from)

  last_before = places.last_where(slot => slot < from) else -1
  expect slots.boundary(from.zero_pad(3)) == last_before + 1
}

test "a file that's cut short is refused" {
  _ = saved([1])
  io.save("index", io.read("index")[..each(0, 30, 64, 6400, 6463)])
  expect Slots.of(io.open("index")) fails Damage { .. }
}

type Step = fill(Slot) | clear(Slot) | seek(Slot)

test "searches agree with a list, though slots are written among the blanks that they've read" (
  steps: List<Step>,
) {
  _ = saved([])
  var slots = Slots.of(io.open_to_write("index")), used = Set<Int>()
  for step in steps {
    match step {
      :fill(slot) => {
        slots.write(slot, slot.zero_pad(3))
        _ = used.add(slot)
      }
      :clear(slot) => {
        slots.write(slot, "")
        _ = used.swap_remove(slot)
      }
      :seek(slot) => {
        start = (used.keys().filter(other => other < slot).max() else -1) + 1
        end = used.keys().filter(other => other > slot).min() else 100
        expect slots.locate(slot.zero_pad(3))
          == if used.has(slot) { :filed(slot) } else { :absent(Stretch { start, end }) }
      }
    }
  }
}
