// Works out which change a command with --any-note stands for. It's then judged and made just as if
// the note had been typed.
import ./change { Change }
import ./changing { no_such_entry }
import ./contents { is_sorted }
import ./entry { Entry }
import ./filing { Filing }
import ./history
import ./layout { Stretch }
import ./locating
import ./problems { Refusal }
import ./request { Request }
import ./scanning { Scan }
import ./slots { Slots }

// This only reads.
pub fn resolve(folder: Path, edit file: Slots, filing: Filing, request: Request) -> Change {
  claim never uses files except [files.read]

  // It's the change that the command asks for with some note typed out.
  claim if succeeds { result == request.change(result.entry.note) }

  // If the same change has been made with --any-note before, it's for the entry that it last took
  // out, and never for a namesake.
  claim if succeeds {
    any history.made_with_any_note(_, named) returned earlier {
      named == request.entry(note: "")
        and if earlier.last_where(one => one == request.change(one.entry.note)) is some(last) {
          result.entry == last.entry
        }
    }
  }

  // It never chooses between entries: no two in the file have the request's four fields.
  claim every found: List<Text> {
    lines = file.lines(found)
    if succeeds
        and file.began_as(found)
        and (old file).remembers_truly(found)
        and is_sorted(lines) {
      every one: Text {
        every other: Text {
          if line_with(one, filing, request) is some(first)
              and line_with(other, filing, request) is some(second)
              and lines.has(first)
              and lines.has(second) {
            first == second
          }
        }
      }
    }
  }

  claim every found: List<Text> {
    if succeeds and file.began_as(found) and (old file).remembers_truly(found) {
      file.remembers_truly(found)
    }
  }

  // An entry that couldn't be filed even with no note never was.
  line = line_with("", filing, request) else fail no_such_entry()
  prefix = line.trim_suffix("\t")
  prove every typed: Text {
    if line_with(typed, filing, request) is some(named) {
      named != "" and named.starts_with(prefix)
    }
  } by {
    note_comes_last(filing, request, typed)
  }

  asked = filed_note(edit file, prefix).map(note => request.change(note))
  made = last_made(folder, request) else { return asked else fail no_such_entry() }

  // A correction of just the note leaves an entry that its repeat finds again.
  is_done = asked is none or asked?.corrected == asked?.entry
  if is_done and history.latest(folder, made.entry) == made { return made }

  change = asked else fail no_such_entry()
  if change.entry == made.entry { return change }

  // This could be a repeat that has found a namesake. If typing the note wouldn't help, the refusal
  // should say why.
  _ = changing.judge(folder, edit file, filing, change)
  fail Refusal {
    message: "that change was made before, to an entry with a different note, "
      + "so give --note to make it again",
  }
}

// Returns the change that this request last made with --any-note, if it has made one.
fn last_made(folder: Path, request: Request) -> Change? {
  earlier = history.made_with_any_note(folder, request.entry(note: ""))
  earlier.last_where(change => change == request.change(change.entry.note))
}

// The line that the request's entry would have with this note, if it could be filed.
fn line_with(note: Str, filing: Filing, request: Request) -> Text? {
  filing.line(request.entry(note)) catch _ { none }
}

// Whatever its note is, an entry's line begins as it would with none, up to the last tab.
proof fn note_comes_last(filing: Filing, request: Request, note: Text) {
  claim if line_with(note, filing, request) is some(line) {
    line != ""
      and line_with("", filing, request) is some(bare)
      and line.starts_with(bare.trim_suffix("\t"))
  }
}

// Returns the note of the entry whose line has this prefix, if there is one. If there are several,
// they may be different children, so it refuses to choose.
fn filed_note(edit file: Slots, prefix: Str) -> Text? {
  claim every found: List<Text> {
    lines = file.lines(found)
    if succeeds
        and file.began_as(found)
        and (old file).remembers_truly(found)
        and is_sorted(lines) {
      every j, line in lines {
        if line != "" and line.starts_with(prefix) {
          result is not none
            and every i in 0..j { lines[i] == "" or not lines[i].starts_with(prefix) }
        }
      }
    }
  }

  claim every found: List<Text> {
    if succeeds and file.began_as(found) and (old file).remembers_truly(found) {
      file.remembers_truly(found)
    }
  }

  // Lines with the prefix come first among those that don't sort before it, so two reads are
  // enough.
  prove every earlier: Text {
    every later: Text {
      if prefix <= earlier <= later and later.starts_with(prefix) { earlier.starts_with(prefix) }
    }
  }

  var scan = Scan.new(Stretch { start: locating.boundary(edit file, prefix), end: file.all().end })
  first = try scan.next_entry(file)
  if not first.line.starts_with(prefix) { return none }
  if scan.next_entry(file) is some(second) and second.line.starts_with(prefix) {
    fail Refusal {
      message: "more than one entry has that date, surname, forename and parish, so give --note",
    }
  }

  filed = Entry.from_line(first.line) else fail slots.damage_at(first.slot, "isn't an entry")
  filed.note
}
