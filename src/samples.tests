// Sample entries and indexes, which the tests of several modules share.
import io
import ./activity { Activity }
import ./change { Change }
import ./changing { Effect }
import ./entry { Entry }
import ./headers { Header }
import ./index { Index }
import ./memory { Memory }
import ./names { Variants }
import ./problems { Refusal }
import ./request { Instruction }
import ./respreading { MaxMoves }
import ./saving
import ./slots

pub const width = 64

// These sort by their numbers.
pub fn numbered(n: Int) -> Entry {
  Entry { date: "1850", surname: "N{n.zero_pad(6)}", forename: "Áine", parish: "Doon" }
}

pub fn line_of(n: Int) -> Text { numbered(n).line(Variants.parse("")) }

// Without `to`, it's a withdrawal.
pub fn change_of(from: Int, to: Int?) -> Change {
  Change { entry: numbered(from), corrected: to.map(n => numbered(n)) }
}

pub fn new_index(folder: Path = "i") -> Index {
  _ = index.create(folder, width, "", [])
  Index.open(folder)
}

// Makes an index that has a line in each slot that `is_used`, and a true count of them.
pub fn lay_out(
  slot_count: Size,
  is_used: fn(Size) -> Bool,
  line_in: fn(Int) -> Text fails Refusal,
  folder: Path = "i",
) -> Index {
  opened = new_index(folder)
  places = List.filled_by(slot_count, slot => Size(slot)).filter(slot => is_used(slot))
  header = Header { width, slot_count, variants_checksum: 0 }
  _ = saving.save(slots.path_in(folder), header, places, rank => line_in(places[rank]))
  Activity { entry_count: places.size }.save(folder)
  opened
}

// For `lay_out`. It leaves numbers free between any two entries.
pub fn tenfold(slot: Int) -> Text { line_of(10 * slot) }

// Reads the slots of the index "i" as plain text, and takes off their padding.
pub fn file_slots() -> List<Text> {
  lines = io.read_text("i/index.txt").lines().map(line => copy line)
  expect lines.all(line => line.size == width - 1 and line.starts_with(line.trim_chars(" ")))
  lines[1..].map(line => line.trim_chars(" "))
}

pub fn entries(lines: [Text]) -> List<Text> { lines.filter(line => line != "") }

// Makes a change as a single command does.
pub fn make_change(
  opened: Index,
  instruction: Instruction,
  max_moves: MaxMoves = respreading.moves_per_shuffle,
) -> Effect {
  var memory = Memory.new()
  opened.change(instruction, edit memory, max_moves)
}

// The same, but this returns the effect's name or the refusal's message.
pub fn answer_to(
  opened: Index,
  instruction: Instruction,
  max_moves: MaxMoves = respreading.moves_per_shuffle,
) -> Text {
  "{make_change(opened, instruction, max_moves).name}" catch Refusal(refusal) { refusal.message }
}

pub fn history_of(opened: Index) -> List<Change> {
  var changes = List<Change>()
  opened.read_history(change => changes.push(change))
  changes
}

// Returns how many bytes the work reads from the disk.
pub fn bytes_read_by<E>(work: fn() fails E) -> Int {
  earlier = Disk.read_at.calls.size
  work()
  Disk.read_at.calls[earlier..].sum(call => if call.result is some(:ok(size)) { size } else { 0 })
}
