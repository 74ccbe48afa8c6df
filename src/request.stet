// A withdrawal or a correction as a command or a list asks for it.
import ./change { Change }
import ./entry { Entry }

// With --any-note, the change isn't known until the old entry has been found.
pub type Instruction = exact(Change) | any_note(Request)

pub fn Instruction.is_withdrawal(self) -> Bool {
  match self {
    :exact(change) => change.corrected is none
    :any_note(request) => request.new_fields is none
  }
}

// All that a command says, apart from the old entry's note. A withdrawal has no `new_fields`.
pub data Request {
  date: Text,
  surname: Text,
  forename: Text,
  parish: Text,
  new_fields: NewFields? = none,
}

// A field that's none stays as it is.
pub data NewFields {
  date: Text? = none,
  surname: Text? = none,
  forename: Text? = none,
  parish: Text? = none,
  note: Text? = none,
}

pub fn Request.entry(self, note: Str) -> Entry {
  Entry { date: @date, surname: @surname, forename: @forename, parish: @parish, note }
}

// The change that's asked for, if the old entry has this note.
pub fn Request.change(self, note: Str) -> Change {
  // A correction keeps the note, unless it's given a new one.
  claim result.entry == @entry(note)
  claim if result.corrected is some(corrected) { corrected.note == (@new_fields?.note else note) }

  new = @new_fields else return Change { entry: @entry(note) }
  Change {
    entry: @entry(note),
    corrected: Entry {
      date: new.date else @date,
      surname: new.surname else @surname,
      forename: new.forename else @forename,
      parish: new.parish else @parish,
      note: new.note else note,
    },
  }
}
