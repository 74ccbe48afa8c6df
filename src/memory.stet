// Carries the known blanks from one of a list's turns to the next. Without that, each row would
// read through all the blanks that the rows before it had left.
//
// Other runs work in between, and may fill those blanks. But every run saves activity.json before
// it fills one, and a save puts a new file at that name. So the blanks are only trusted while the
// same file is there.
import io
import ./activity
import ./blanks { Blanks }
import ./slots { Header, Slots }

pub type Memory { last_turn: Turn? = none }

// `activity` is only kept open so that no later file can be given its inode.
type Turn { header: Header, blanks: Blanks, activity: io.File, activity_stat: io.Stat }

pub fn Memory.new() -> Memory { Memory {} }

// Begins a turn. The lock has to be held from here until `keep`.
pub fn Memory.recall(edit self, folder: Path, edit file: Slots) {
  turn = @last_turn.take() else return
  now = io.stat(activity.path_in(folder)) catch _ { return }

  // The header changes if the last turn grew the file.
  if now == turn.activity_stat and file.header == turn.header { file.assume(turn.blanks) }
}

// Ends a turn. If activity.json is missing or can't be read, the next turn just starts afresh.
pub fn Memory.keep(edit self, folder: Path, file: Slots) {
  if file.blanks.is_empty() { return }
  opened = io.open(activity.path_in(folder)) catch _ { return }
  activity_stat = opened.stat() catch _ { return }
  @last_turn = Turn { header: file.header, blanks: file.blanks, activity: opened, activity_stat }
}
