// Decides whether a change can be made, and makes it.
//
// A change is one shuffle of at most two slots. If a correction needs room, that's made first, with
// the old reading still filed, so a crash meanwhile leaves just the entries that there were.
import io
import ./activity { Activity }
import ./change { Change }
import ./filing { Filing }
import ./history
import ./insertion
import ./layout { Stretch }
import ./problems { Refusal }
import ./respreading { MaxMoves, respread }
import ./room
import ./slots { Placed, Slots }
import ./undo

// What a change that isn't refused comes to.
pub type Verdict = repeat | withdraw(slot: Size) | correct(Correction)

// `old_line` is at `old_slot`, and `new_line` belongs in `gap`.
pub data Correction { old_line: Text, old_slot: Size, new_line: Text, gap: Stretch }

fn no_such_entry() -> Refusal { Refusal { message: "no such entry" } }

// This only reads, and only looks at the history if the entry is absent.
pub fn judge(folder: Path, file: Slots, filing: Filing, change: Change) -> Verdict {
  claim never uses files except [files.read]
  claim if succeeds and result is not :repeat { history.latest never called }
  claim if succeeds and result is :repeat {
    any history.latest(_, sought) returned latest { sought == change.entry and latest == change }
  }

  // An entry that couldn't be filed never was.
  old_line = filing.line(change.entry) catch _ { fail no_such_entry() }
  :filed(slot) = file.locate(old_line) else {
    if history.latest(folder, change.entry) == change { return :repeat }
    fail no_such_entry()
  }

  corrected = change.corrected else return :withdraw(slot)
  new_line = filing.line(corrected)
  :absent(gap) = file.locate(new_line)
    else fail Refusal { message: "the corrected entry is already in the index" }

  :correct(Correction { old_line, old_slot: slot, new_line, gap })
}

pub type Effect = made | already_made

// The change is durable when this returns an effect. The file must have been recovered. If it had
// to be replaced by a larger one, this returns none, and the change has yet to be made.
pub fn make(
  folder: Path,
  edit file: Slots,
  filing: Filing,
  change: Change,
  max_moves: MaxMoves,
) -> Effect? {
  // A change that's made has its row added to the history, once. Nothing else adds one.
  claim undo.shuffle_with_row.calls.size <= 1
  claim before undo.shuffle_with_row(_, _, _, changes, row) { row == change and changes.size <= 2 }
  claim if succeeds { (result == :made) == (undo.shuffle_with_row returned _) }

  // A refusal or a repeat writes nothing.
  claim never uses files except [files.read, withdraw, correct]
  claim if fails Refusal or (succeeds and result == :already_made) {
    withdraw never called and correct never called
  }

  claim if succeeds { undo.is_settled() }

  match judge(folder, file, filing, change) {
    :repeat => :already_made
    :withdraw(slot) => {
      withdraw(folder, edit file, change, slot)
      :made
    }
    :correct(correction) => correct(folder, edit file, change, correction, max_moves)
  }
}

fn withdraw(folder: Path, edit file: Slots, change: Change, slot: Size) {
  var activity = Activity.load(folder)
  overwrite(folder, edit file, change, slot, "")

  // This comes last, since a count that's too low would let the file pass its limit.
  activity.note_withdrawal()
  activity.save(folder)
}

fn correct(
  folder: Path,
  edit file: Slots,
  change: Change,
  correction: Correction,
  max_moves: MaxMoves,
) -> Effect? {
  proved require correction.gap.end <= file.header.slot_count

  Correction { old_line, old_slot, new_line, gap } = correction
  if old_slot + 1 == gap.start or old_slot == gap.end {
    overwrite(folder, edit file, change, old_slot, new_line)
    return :made
  }

  var activity = Activity.load(folder)
  activity.note_recent(new_line)
  way = room.find_for_correction(file, gap, old_slot, edit activity)
  activity.save(folder)

  match way {
    :blank(slot) => refile(folder, edit file, change, old_slot, Placed { slot, line: new_line })
    :respread(survey) => {
      slot = respread(folder, edit file, survey, "", max_moves)
      :filed(moved_to) =
        file.locate(old_line) else fail slots.damage_at(old_slot, "is out of order")
      refile(folder, edit file, change, moved_to, Placed { slot, line: new_line })
    }
    :grow(survey) => {
      _ = insertion.grow(folder, file, survey, "")
      return none
    }
  }

  :made
}

fn refile(folder: Path, edit file: Slots, change: Change, old_slot: Size, new: Placed) {
  stretch = Stretch { start: min(old_slot, new.slot), end: max(old_slot, new.slot) + 1 }
  changes = [Placed { slot: old_slot, line: "" }, new]
  undo.shuffle_with_row(folder, edit file, stretch, changes, change)
}

fn overwrite(folder: Path, edit file: Slots, change: Change, slot: Size, line: Str) {
  stretch = Stretch { start: slot, end: slot + 1 }
  undo.shuffle_with_row(folder, edit file, stretch, [Placed { slot, line }], change)
}
