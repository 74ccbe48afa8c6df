// A withdrawal or a correction as a command asks for it, apart from the old entry's note.
import ./change { Change }
import ./entry { Entry }

// A withdrawal has no `new_fields`.
pub data Request {
  date: Text,
  surname: Text,
  forename: Text,
  parish: Text,
  new_fields: NewFields? = none,
}

// A field that's none stays as it is.
pub data NewFields {
  date: Text? = none,
  surname: Text? = none,
  forename: Text? = none,
  parish: Text? = none,
  note: Text? = none,
}

pub fn Request.entry(self, note: Str) -> Entry {
  Entry { date: @date, surname: @surname, forename: @forename, parish: @parish, note }
}

// The change that's asked for, if the old entry has this note.
pub fn Request.change(self, note: Str) -> Change {
  // A correction keeps the note, unless it's given a new one.
  claim result.entry == @entry(note)
  claim if result.corrected is some(corrected) { corrected.note == (@new_fields?.note else note) }

  new = @new_fields else return Change { entry: @entry(note) }
  Change {
    entry: @entry(note),
    corrected: Entry {
      date: new.date else @date,
      surname: new.surname else @surname,
      forename: new.forename else @forename,
      parish: new.parish else @parish,
      note: new.note else note,
    },
  }
}
