// The only code that writes to the index file in place.
//
// A *shuffle* changes some slots of one stretch, all or nothing. It saves what they hold in an undo
// record, writes and syncs them, and then removes the record. So if there's a record, a shuffle was
// interrupted, and writing it back restores the file. A withdrawal or a correction is one shuffle,
// whose record covers its row in the history too.
import io
import json { Json }
import ./headers { Header }
import ./history { Mark, NewRow }
import ./layout { Stretch }
import ./problems { Damage }
import ./slots { Placed, Slots }

// `header` ties the record to the file that it was made for. `history_end` is where the history
// ended, if the shuffle adds to it.
data Record { header: Header, stretch: Stretch, old_slots: List<Placed>, history_end: Mark? = none }
  where stretch.end <= header.slot_count
    and old_slots.all(old_slot => stretch.has(old_slot.slot) and old_slot.line.size < header.width)

Record is Json { is_saved = true }

fn record_path(folder: Path) -> Path { "{folder}/undo.json" }

pub fn is_pending(folder: Path) -> Bool {
  claim if succeeds {
    any io.exists(path) returned exists { path == record_path(folder) and result == exists }
  }

  io.exists(record_path(folder))
}

spec fn are_writes_synced() -> Bool {
  io.File.write_at never failed and after io.File.write_at returned _ { io.File.sync returned _ }
}

// Every write so far has been synced, every undo record has been removed for good, and every
// replacement of the file was a durable one.
pub spec fn is_settled() -> Bool {
  are_writes_synced()
    and (after save_record returned _ {
      any io.remove(_, durable) returned _ { durable }
    })
    and (every io.save_with(_, durable, _) returned _ { durable })
}

// `after` is `before` with these changes, and no others.
pub spec fn is_applied(after: [Text], before: [Text], changes: [Placed]) -> Bool {
  after.size == before.size and every slot in 0..after.size {
    if changes.any(change => change.slot == slot) {
      changes.any(change => change.slot == slot and change.line == after[slot])
    } else {
      after[slot] == before[slot]
    }
  }
}

// The file holds each of these lines at its slot.
pub spec fn holds_all(lines: [Text], placed: [Placed]) -> Bool {
  every one in placed { one.slot < lines.size and lines[one.slot] == one.line }
}

// Whatever a crash leaves in the slots that a record lists, recovery puts back the file that the
// shuffle began with. So does a recovery after an interrupted one, which writes no other slot.
pub proof fn recovery_restores(original: [Text], old_slots: [Placed], torn: [Text], after: [Text]) {
  require holds_all(original, old_slots), is_applied(after, torn, old_slots)
  require torn.size == original.size and every slot in 0..torn.size {
    torn[slot] == original[slot] or old_slots.any(old_slot => old_slot.slot == slot)
  }

  claim after == original
}

// The changes are durable when this returns. With a row, it adds that to the history too, so that
// both happen or neither does. After a failure, `recover` has to run before the file is used again.
pub fn shuffle(
  folder: Path,
  edit file: Slots,
  stretch: Stretch,
  changes: [Placed],
  row: NewRow? = none,
) {
  proved require every change in changes { stretch.has(change.slot) }

  // A row is the only thing that's written outside the stretch.
  claim before io.File.write_at(_, at, bytes) {
    row is not none or (old file).is_within(stretch, at, bytes.size)
  }

  claim if succeeds { is_settled() }
  claim file.header == old file.header
  claim every found: List<Text> {
    if succeeds and file.began_as(found) {
      is_applied(file.lines(found), (old file).lines(found), changes)
    }
  }

  claim every found: List<Text> {
    if (old file).remembers_truly(found) { file.remembers_truly(found) }
  }

  // The record holds what its slots held and, with a row, where the history ended.
  claim before save_record(_, record) {
    record.header == old file.header
      and record.old_slots.size == changes.size
      and (row is none or (last history.prepare returned mark and record.history_end == mark))
      and every found: List<Text> {
        if (old file).began_as(found) { holds_all((old file).lines(found), record.old_slots) }
      }
  }

  // Neither a slot nor the row is written until a record that covers it has been saved.
  claim before Slots.write(_, slot, _) {
    any save_record(_, record) returned _ {
      record.stretch == stretch and record.old_slots.any(old_slot => old_slot.slot == slot)
    }
  }

  claim before history.append(_, mark, appended) {
    appended == row?.change and any save_record(_, record) returned _ { record.history_end == mark }
  }

  // The row is added once, and is on the disk before the record is removed.
  claim history.append.calls.size <= 1
  claim before io.remove(_, _) { row is none or history.append returned _ }
  claim if succeeds { row is none or history.append returned _ }
  claim if row is none { history.prepare never called and history.append never called }

  old_slots = changes.map(change => Placed { slot: change.slot, line: file.read(change.slot) })
  prove every i, change in changes { old_slots[i].slot == change.slot }
  var history_end: Mark? = none
  if row is some(added) { history_end = history.prepare(folder, added) }

  // allow(slow-guard): a record is small, and one that recovery would refuse must never be saved.
  save_record(folder, Record { header: file.header, stretch, old_slots, history_end })
  if row is some(added) and history_end is some(mark) { history.append(folder, mark, added.change) }
  finish(folder, edit file, stretch, changes)
}

// Undoes an interrupted shuffle, if there was one. It's safe to interrupt this too.
pub fn recover(folder: Path, edit file: Slots) {
  claim if succeeds { load_record returned none or finish returned _ }
  claim if succeeds { io.sync(folder) returned _ and are_writes_synced() }
  claim every found: List<Text> {
    if succeeds and file.began_as(found) {
      (load_record returned none and file.lines(found) == (old file).lines(found))
        or any load_record(_) returned some(record) {
          is_applied(file.lines(found), (old file).lines(found), record.old_slots)
        }
    }
  }

  claim every found: List<Text> {
    if (old file).remembers_truly(found) { file.remembers_truly(found) }
  }

  // A slot is only written if the record lists it, and the record would outlast a power cut.
  claim before Slots.write(_, slot, _) {
    io.sync(folder) returned _ and any load_record(_) returned some(record) {
      record.old_slots.any(old_slot => old_slot.slot == slot)
    }
  }

  // The history is cut back to where the record says that it ended, before the record is removed.
  claim before history.rewind(_, mark) {
    io.sync(folder) returned _
      and any load_record(_) returned some(record) { record.history_end == mark }
  }

  claim before io.remove(_, _) {
    every load_record(_) returned record {
      record?.history_end is none or history.rewind returned _
    }
  }

  // A run may have been killed just after it removed its record or replaced the file. A power cut
  // could still take that back, along with an entry that this run has since reported as filed.
  io.sync(folder)

  if load_record(folder) is some(record) {
    if record.header != file.header { fail Damage { message: "undo.json is for another file" } }
    if record.history_end is some(mark) { history.rewind(folder, mark) }
    finish(folder, edit file, record.stretch, record.old_slots)
  }
}

// Where the history ended before the interrupted shuffle, if there's one that adds to it.
pub fn pending_mark(folder: Path) -> Mark? { load_record(folder)?.history_end }

fn save_record(folder: Path, record: Record) {
  claim if succeeds {
    any io.save(path, saved, durable) returned _ {
      path == record_path(folder) and durable and saved == json.encode(record).bytes
    }
  }

  io.save(record_path(folder), json.encode(record))
}

fn load_record(folder: Path) -> Record? {
  // A record that can't be read is never taken for no record.
  claim before io.read(path, _) { path == record_path(folder) }
  claim if succeeds and result is none {
    any io.read(_, _) failed error { error.reason is :missing }
  }

  // It's the record that was saved.
  claim every record: Record {
    if succeeds {
      every io.read(_, _) returned saved {
        if saved == json.encode(record).bytes { result == record }
      }
    }
  }

  saved = io.read(record_path(folder)) catch io.Error { reason: :missing, .. } { return none }
  json.decode_saved<Record>(saved) catch e { fail Damage { message: "undo.json: {e}" } }
}

fn finish(folder: Path, edit file: Slots, stretch: Stretch, changes: [Placed]) {
  proved require every change in changes { stretch.has(change.slot) }
  claim before io.File.write_at(_, at, bytes) { (old file).is_within(stretch, at, bytes.size) }
  claim before Slots.write(_, slot, _) { changes.any(change => change.slot == slot) }

  claim file.header == old file.header
  claim every found: List<Text> {
    if succeeds and found.size == file.header.slot_count {
      is_applied(file.lines(found), (old file).lines(found), changes)
    }
  }

  claim every found: List<Text> {
    if (old file).remembers_truly(found) { file.remembers_truly(found) }
  }

  // The record is only removed once all the writes are on the disk.
  claim before io.File.write_at(_, _, _) { io.File.sync never called }
  claim before io.remove(_, durable) { durable and io.File.sync returned _ }
  claim if succeeds {
    io.remove(record_path(folder)) returned _ and are_writes_synced()
  }

  for change in changes { file.write(change.slot, change.line) }

  file.sync()
  io.remove(record_path(folder))
}
