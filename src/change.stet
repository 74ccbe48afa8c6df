// A withdrawal or a correction, and its *row*, as a proofreader's list and the history have it.
import ./entry { Entry }

// It takes `entry` out. A correction puts `corrected` in its place, and a withdrawal has none.
pub data Change { entry: Entry, corrected: Entry? = none }

pub fn Change.entries(self) -> List<Entry> {
  if @corrected is some(corrected) { [@entry, corrected] } else { [@entry] }
}

pub fn Change.row(self) -> Text {
  corrected = @corrected else return "withdraw\t{@entry.row()}"
  "correct\t{@entry.row()}\t{corrected.row()}"
}

// The row's last note may be left off.
pub fn Change.from_row(row: Str) -> Change? {
  (word, rest) = row.cut('\t')
  if word == "withdraw" { return Change { entry: try Entry.from_row(try rest) } }

  fields = (try rest).split('\t').list()
  if word != "correct" or fields.size < 5 { return none }
  Change {
    entry: try Entry.from_row(fields[..5].join("\t")),
    corrected: some(try Entry.from_row(fields[5..].join("\t"))),
  }
}
