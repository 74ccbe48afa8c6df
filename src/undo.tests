import system { FakeDisk }
import ./change { Change }
import ./entry { Entry }
import ./history_audit
import ./saving

with Fs, Disk, FileInfo, FileControl = FakeDisk.new()

// The slots are wide, so that a shuffle spans several of the disk's blocks.
const header = Header { width: 1000, slot_count: 64, variants_checksum: 0 }

fn open() -> Slots { Slots.of(io.open_to_write("i/index.txt", create: false)) }

fn make_index() {
  io.make_folders("i")
  _ = saving.save("i/index.txt", header, [10, 11, 30], rank => "entry {rank}")
}

fn move_two_entries() {
  changes = [
    Placed { slot: 4, line: "entry 0" },
    Placed { slot: 10, line: "entry 1" },
    Placed { slot: 11, line: "" },
  ]
  var file = open()
  shuffle("i", edit file, Stretch { start: 0, end: 16 }, changes)
}

fn open_and_recover() {
  var file = open()
  recover("i", edit file)
}

fn used_slots() -> List<Int> {
  List.filled_by(64, slot => slot).filter(slot => open().read(slot) != "")
}

test "a shuffle that's cut off anywhere is all there or exactly undone" {
  make_index()
  before = io.read("i/index.txt")
  Disk.garbles_torn_writes = each(false, true)
  changes_before_cut = each(0..=16)
  Disk.power_loss_after = changes_before_cut
  var is_acknowledged = true
  move_two_entries() catch _ { is_acknowledged = false }
  if changes_before_cut == 16 { expect is_acknowledged }  // So no point was left out.

  Disk.restart(each(0..10))
  open_and_recover()
  expect not is_pending("i")
  if is_acknowledged or io.read("i/index.txt") != before { expect used_slots() == [4, 10, 30] }
}

test "a record that can't be trusted is kept, and nothing is written" {
  make_index()
  before = io.read("i/index.txt")
  old_slots: List<Placed> = [Placed { slot: 10, line: "x" }]
  good = json.encode(Record { header, stretch: Stretch { start: 0, end: 16 }, old_slots })
  bad = each(
    good.first_bytes(40),
    good.replace(`"slot":10`, `"slot":30`),
    good.replace(`"slot_count":64`, `"slot_count":128`),
    good.replace(`"x"`, json.quote("x".repeat(1000))),
  )
  io.save("i/undo.json", bad)
  expect open_and_recover() fails Damage { .. }
  expect is_pending("i") and io.read("i/index.txt") == before
}

fn withdrawal(note: Str) -> Change {
  Change { entry: Entry { date: "1850", surname: "Kane", forename: "Tom", parish: "Doon", note } }
}

fn withdraw(slot: Size, change: Change) {
  var file = open()
  stretch = Stretch { start: slot, end: slot + 1 }
  shuffle("i", edit file, stretch, [Placed { slot, line: "" }], NewRow { change })
}

test "a shuffle and its row are both there or both undone, wherever they're cut off" {
  make_index()

  // The second row runs on into another of the disk's blocks.
  (first, second) = (withdrawal("a".repeat(3000)), withdrawal("b".repeat(3000)))
  withdraw(10, first)
  Disk.garbles_torn_writes = each(false, true)
  changes_before_cut = each(0..=24)
  Disk.power_loss_after = changes_before_cut
  var is_acknowledged = true
  withdraw(11, second) catch _ { is_acknowledged = false }
  if changes_before_cut == 24 { expect is_acknowledged }  // So no point was left out.

  Disk.restart(each(0..6))
  open_and_recover()
  var rows = List<Change>()
  history_audit.read_and_check("i", history.ends("i"), change => rows.push(change))
  latest = history.latest("i", second.entry)
  if is_acknowledged or used_slots() != [11, 30] {
    expect used_slots() == [30] and rows == [first, second] and latest == second
  } else {
    expect rows == [first] and latest is none
  }
}
