// Decides whether a change can be made, and makes it.
import ./activity { Activity }
import ./change { Change }
import ./filing { Filing }
import ./history
import ./layout { Stretch }
import ./problems { Refusal }
import ./slots { Placed, Slots }
import ./undo

// What a change that isn't refused comes to.
pub type Verdict = repeat | withdraw(slot: Size)

fn no_such_entry() -> Refusal { Refusal { message: "no such entry" } }

// This only reads, and only looks at the history if the entry is absent.
pub fn judge(folder: Path, file: Slots, filing: Filing, change: Change) -> Verdict {
  // An entry that couldn't be filed never was.
  old_line = filing.line(change.entry) catch _ { fail no_such_entry() }
  :filed(slot) = file.locate(old_line) else {
    if history.latest(folder, change.entry) == change { return :repeat }
    fail no_such_entry()
  }

  :withdraw(slot)
}

pub type Effect = made | already_made

// The change is durable when this returns. The file must have been recovered.
pub fn make(folder: Path, edit file: Slots, filing: Filing, change: Change) -> Effect {
  match judge(folder, file, filing, change) {
    :repeat => return :already_made
    :withdraw(slot) => withdraw(folder, edit file, change, slot)
  }

  :made
}

fn withdraw(folder: Path, edit file: Slots, change: Change, slot: Size) {
  var activity = Activity.load(folder)
  overwrite(folder, edit file, change, slot, "")

  // This comes last, since a count that's too low would let the file pass its limit.
  activity.note_withdrawal()
  activity.save(folder)
}

fn overwrite(folder: Path, edit file: Slots, change: Change, slot: Size, line: Str) {
  stretch = Stretch { start: slot, end: slot + 1 }
  undo.shuffle_with_row(folder, edit file, stretch, [Placed { slot, line }], change)
}
