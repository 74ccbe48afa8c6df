import system { FakeDisk }
import ./saving

with Fs, Disk, FileInfo, FileControl = FakeDisk.new()

const header = Header { width: 64, slot_count: 100, variants_checksum: 0xabc }

// Each entry's line is its own slot's number.
pub fn saved(places: [Size]) -> Slots {
  _ = saving.save("index", header, places, rank => places[rank].zero_pad(3))
  Slots.of(io.open("index"))
}

test "the file is a header and lines of equal width" {
  expect saved([1, 99]).header == header
  text = io.read_text("index")
  expect text.lines().size == 101 and text.lines().all(line => line.size == 63)
  expect text.lines().first_items(4).map(line => line.trim())
    == ["# baptisms 1 width 64 slots 100 variants 00000abc", "", "001", ""]
}

test "a file that's cut short is refused" {
  _ = saved([1])
  io.save("index", io.read("index")[..each(0, 30, 64, 6400, 6463)])
  expect Slots.of(io.open("index")) fails Damage { .. }
}
