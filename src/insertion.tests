// These tests lay a file out by hand, and look at what one addition does to it.
import system { FakeDisk }

with Fs, Disk, FileInfo, FileControl = FakeDisk.new()

const width = 64

// An entry's line is twice its first slot, so the odd line just below belongs right before it.
fn line_in(slot: Int) -> Text { (2 * slot + 2).zero_pad(6) }

fn line_before(slot: Int) -> Text { (2 * slot + 1).zero_pad(6) }

// Makes a file that has an entry in each slot that `is_used`, and a true count of them.
fn lay_out(slot_count: Size, is_used: fn(Size) -> Bool) {
  places = List.filled_by(slot_count, slot => Size(slot)).filter(slot => is_used(slot))
  io.make_folders("i")
  header = Header { width, slot_count, variants_checksum: 0 }
  slots.save("i/index.txt", header, places, rank => line_in(places[rank]))
  Activity { entry_count: places.size }.save("i")
}

fn add(line: Str) -> Outcome {
  insert("i", Slots.of(io.open_to_write("i/index.txt", create: false)), line, moves_per_shuffle)
}

test "a wide respreading is made of small shuffles" {
  lay_out(4000, slot => 1000 <= slot < 2800)
  expect add(line_before(1900)).work is :respread(stretch) and stretch.size() == 3500

  // Nearly all of the 1,800 entries move, and each record lists the slots of at most 256 moves.
  slots_listed = Disk.write_at.calls
    .map(call => call.args.data.utf8_lossy().count(`"slot":`))
    .filter(count => count > 0)
  expect slots_listed.size == 8 and slots_listed.all(count => count <= 513)
}
