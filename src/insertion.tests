// These tests lay a file out by hand, and look at what one addition does to it.
import system { FakeDisk }
import ./samples { bytes_read_by, lay_out }
import ./skipping

with Fs, Disk, FileInfo, FileControl = FakeDisk.new()

// An entry's line is twice its first slot, so the odd line just below belongs right before it.
fn line_in(slot: Int) -> Text { (2 * slot + 2).zero_pad(6) }

fn line_before(slot: Int) -> Text { (2 * slot + 1).zero_pad(6) }

fn add(line: Str) -> Outcome {
  var file = Slots.of(io.open_to_write("i/index.txt", create: false))
  insert("i", edit file, line, respreading.moves_per_shuffle)
}

test "a wide respreading is made of small shuffles" {
  _ = lay_out(4000, slot => 1000 <= slot < 2800, line_in)
  expect add(line_before(1900)).work is :respread(stretch) and stretch.size() == 3500

  // Nearly all of the 1,800 entries move, and each record lists the slots of at most 256 moves.
  slots_listed = Disk.write_at.calls
    .map(call => call.args.data.utf8_lossy().count(`"slot":`))
    .filter(count => count > 0)
  expect slots_listed.size == 8 and slots_listed.all(count => count <= 513)
}

// Adds a line, and returns how many slots' worth of bytes that read.
fn slots_read_to_add(line: Str) -> Int {
  bytes_read_by(() => { _ = add(line) }) / samples.width
}

// A binary search reads about 8 slots at each of its 12 probes, and a respreading a few dozen more.
const few_slots = 250

// Fills one spot, so that some additions take a blank, some respread, and the last is a repeat.
fn expect_small_reads() {
  for n in [1, 2, 3, 4, 5, 6, 6] {
    expect slots_read_to_add("{line_before(900)} {n}") < few_slots
  }
}

test "an addition reads only a little of the file" {
  _ = lay_out(4000, slot => slot % 2 == 0, line_in)
  expect_small_reads()
}

test "a lost, damaged or high count costs one reading of the file, and no more" {
  _ = lay_out(4000, slot => slot % 2 == 0, line_in)
  hint = each("", "\0", "\{}", `{"entry_count":2800}`)
  if hint.is_empty() { io.remove("i/activity.json") } else { io.save("i/activity.json", hint) }
  expect 4000 <= slots_read_to_add(line_before(10)) < 4000 + few_slots
  expect Activity.load("i").entry_count == 2001
  expect_small_reads()
}

test "a file that has just grown isn't counted again" {
  _ = lay_out(3000, slot => slot % 10 < 7, line_in)
  expect add(line_before(10)).work == :grew(4202)
  expect Activity.load("i").entry_count == 2101
  expect_small_reads()
}

type Spot = Int where 0 <= it < 600
type Crowd = Int where 1 <= it <= 150

// The sizes of stretch in a file of 600 slots, each with the most entries that it may be left with.
const sizes = [(16, 16), (32, 31), (64, 60), (128, 116), (256, 222), (512, 427), (525, 420)]

// Fills the slots on both sides of a spot, and every `step`th one elsewhere, and adds a line there.
// Returns the size of the stretch that was respread.
fn expect_smallest_stretch(spot: Spot, above: Crowd, below: Crowd, step: Int) -> Int {
  is_used = List.filled_by(600, slot => spot - above <= slot < spot + below or slot % step == 0)
  _ = lay_out(600, slot => is_used[slot], line_in)
  for (size, capacity) in sizes {
    start = (spot - size / 2).clamp(0, 600 - size)
    if is_used[start..start + size].count(used => used) < capacity {
      expect add(line_before(spot)).work == :respread(Stretch { start, end: start + size })
      return size
    }
  }

  panic("a file within its limit has room")
}

test "each size of stretch is used as soon as the one below it is too full" {
  (crowd, size) = each(
    (7, 16),
    (8, 32),
    (14, 32),
    (15, 64),
    (29, 64),
    (30, 128),
    (57, 128),
    (58, 256),
    (110, 256),
    (111, 512),
  )
  expect expect_smallest_stretch(304, crowd, crowd + 1, 600) == size
}

test "the smallest stretch with room is respread, wherever the crowd is" (
  spot: Spot,
  above: Crowd,
  below: Crowd,
) {
  _ = expect_smallest_stretch(spot, above, below, each(3, 600))
}

test "a file that grows leaves more room at a busy spot than elsewhere" {
  _ = lay_out(1000, slot => slot % 10 < 7, line_in)
  slot = add(line_before(500)).slot
  var file = Slots.of(io.open("i/index.txt"))
  expect file.header.slot_count == 1402
  expect skipping.first_entry(edit file, Stretch { start: slot + 1, end: slot + 11 }) is none
  expect skipping.first_entry(edit file, Stretch { start: slot - 10, end: slot }) is none
}

test "the room at a busy spot isn't so large that an addition there is slow" {
  _ = lay_out(100_000, slot => slot % 10 < 7, line_in)
  expect add(line_before(500)).work == :grew(140_002)
  expect slots_read_to_add("{line_before(500)} 1") < 2 * few_slots
}
