// Works out which change a command with --any-note stands for. It's then judged and made just as if
// the note had been typed.
import ./change { Change }
import ./changing { no_such_entry }
import ./entry { Entry }
import ./filing { Filing }
import ./layout { Stretch }
import ./problems { Refusal }
import ./request { Request }
import ./slots { Scan, Slots }

pub fn resolve(file: Slots, filing: Filing, request: Request) -> Change {
  request.change(filed_note(file, filing, request) else fail no_such_entry())
}

// Returns the note of the entry that has the request's four fields, if there is one. If there are
// several, they may be different children, so it refuses to choose.
fn filed_note(file: Slots, filing: Filing, request: Request) -> Text? {
  // An entry that couldn't be filed even with no note never was.
  line = filing.line(request.entry(note: "")) catch _ { return none }
  prefix = line.trim_suffix("\t")

  var scan = Scan.new(Stretch { start: file.boundary(prefix), end: file.all().end })
  first = try file.next_entry(edit scan)
  if not first.line.starts_with(prefix) { return none }
  if file.next_entry(edit scan) is some(second) and second.line.starts_with(prefix) {
    fail Refusal {
      message: "more than one entry has that date, surname, forename and parish, so give --note",
    }
  }

  filed = Entry.from_line(first.line) else fail slots.damage_at(first.slot, "isn't an entry")
  filed.note
}
