// Carries the known blanks from one of a list's turns to the next. Without that, each row would
// read through all the blanks that the rows before it had left.
//
// Other runs work in between, and may fill those blanks. So they're only trusted while a *witness*
// stays as it was: a file that no run can fill a blank without disturbing.
import io
import ./activity
import ./blanks { Blanks }
import ./headers { Header }
import ./slots { Slots }

// `file` is only kept open so that no later one can be given its inode.
type Witness { path: Path, file: io.File, stat: io.Stat }

fn Witness.open(path: Path) -> Witness {
  file = io.open(path)
  stat = file.stat()
  Witness { path, file, stat }
}

// The coarsest clock of any disk. Two writes that are closer than this may get the same time.
const disk_tick = 2s

// Every run saves activity.json before it fills a blank, and a save puts a new file at that name.
// If that's been deleted, index.txt will do, once another write would be sure to change its time.
fn witness_in(folder: Path) -> Witness? {
  if io.exists(activity.path_in(folder)) { return Witness.open(activity.path_in(folder)) }
  index = Witness.open(slots.path_in(folder))
  if Clock.now() - index.stat.modified.moment() > disk_tick { index } else { none }
}

type Turn { header: Header, blanks: Blanks, witness: Witness }

// If a witness can't be read, the next turn just starts afresh, and is slower.
pub type Memory { last_turn: Turn? = none }

pub fn Memory.new() -> Memory { Memory {} }

// The blanks that it carries are blank in these lines. This is the one thing about blanks that the
// proofs suppose. That the witness makes it so, whenever they're used, is only tested.
pub spec fn Memory.is_true_of(self, lines: [Text]) -> Bool {
  if @last_turn is some(turn) { turn.blanks.are_true_of(lines) } else { true }
}

// Begins a turn. The lock has to be held from here until `keep`.
pub fn Memory.recall(edit self, edit file: Slots) {
  turn = @last_turn.take() else return
  now = io.stat(turn.witness.path) catch _ { return }
  if now == turn.witness.stat and file.header == turn.header { file.assume(turn.blanks) }
}

// Ends a turn.
pub fn Memory.keep(edit self, folder: Path, file: Slots) {
  if file.blanks.is_empty() { return }
  witness = (witness_in(folder) catch _ { none }) else return
  @last_turn = Turn { header: file.header, blanks: file.blanks, witness }
}
