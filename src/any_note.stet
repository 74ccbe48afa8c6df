// Works out which change a command with --any-note stands for. It's then judged and made just as if
// the note had been typed.
import ./change { Change }
import ./changing { no_such_entry }
import ./entry { Entry }
import ./filing { Filing }
import ./history
import ./layout { Stretch }
import ./problems { Refusal }
import ./request { Request }
import ./slots { Scan, Slots }

// This only reads, and only looks at the history if there's nothing left to change.
pub fn resolve(folder: Path, file: Slots, filing: Filing, request: Request) -> Change {
  note = filed_note(file, filing, request) else {
    return repeated_change(folder, request) else fail no_such_entry()
  }

  // A correction of just the note leaves an entry that its repeat finds again.
  change = request.change(note)
  if change.corrected == change.entry {
    repeated_change(folder, request) else change
  } else {
    change
  }
}

// Returns the change that this request last made, unless another has taken its old entry out since.
fn repeated_change(folder: Path, request: Request) -> Change? {
  earlier = history.made_with_any_note(folder, request.entry(note: ""))
  made = try earlier.last_where(change => change == request.change(change.entry.note))
  if history.latest(folder, made.entry) == made { made } else { none }
}

// Returns the note of the entry that has the request's four fields, if there is one. If there are
// several, they may be different children, so it refuses to choose.
fn filed_note(file: Slots, filing: Filing, request: Request) -> Text? {
  // An entry that couldn't be filed even with no note never was.
  line = filing.line(request.entry(note: "")) catch _ { return none }
  prefix = line.trim_suffix("\t")

  var scan = Scan.new(Stretch { start: file.boundary(prefix), end: file.all().end })
  first = try file.next_entry(edit scan)
  if not first.line.starts_with(prefix) { return none }
  if file.next_entry(edit scan) is some(second) and second.line.starts_with(prefix) {
    fail Refusal {
      message: "more than one entry has that date, surname, forename and parish, so give --note",
    }
  }

  filed = Entry.from_line(first.line) else fail slots.damage_at(first.slot, "isn't an entry")
  filed.note
}
