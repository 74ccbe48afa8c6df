// An index is a folder. Runs take turns at it, by a lock on that folder.
import crc
import io
import ./activity { Activity }
import ./any_note
import ./change { Change }
import ./changing { Effect }
import ./contents
import ./filing { Filing }
import ./headers { Header, Width }
import ./history { NewRow }
import ./history_audit
import ./insertion { Outcome }
import ./layout { Stretch }
import ./memory { Memory }
import ./names { Variants }
import ./problems { Damage, Refusal }
import ./request { Instruction }
import ./respreading { MaxMoves }
import ./saving
import ./slots { Slots }
import ./undo

pub type Index { folder: Path, pub readonly filing: Filing, variants_checksum: u32 }

fn variants_path(folder: Path) -> Path { "{folder}/variants.txt" }

// With the slash, it's the folder that's locked, and a missing one is never made into a lock file.
fn lock_path(folder: Path) -> Path { "{folder}/" }

// Nothing was at this path, once the lock had been taken.
spec fn is_free(path: Path) -> Bool {
  io.lock(shared: false) returned _ and after io.lock returned _ { io.exists(path) returned false }
}

// Makes an index that holds these lines, and returns how many different ones there were. It exists
// from the moment that index.txt does, so a creation that was interrupted can be repeated.
pub fn create(folder: Path, width: Width, variants_text: Str, take lines: List<Text>) -> Size {
  claim if succeeds {
    any io.save_with(_, durable, _) returned _ { durable }
  }

  // The new file is sorted, and has each of the lines exactly once.
  claim if succeeds {
    any saving.save(_, _, _, _) returned saved { contents.has_just(saved, lines) }
  }

  // Each different line is counted once.
  claim if succeeds { result == contents.without_repeats(lines).size }

  // No file that was in the folder is lost. A name is free, or already has just these bytes.
  claim never uses files except [files.read, io.make_folders, io.lock, io.save, io.save_with]
  claim before io.save_with(path, _, _) { is_free(path) }
  claim before io.save(path, saved, _) {
    is_free(path) or any io.read(read, _) returned had { read == path and had == saved }
  }

  spec given = lines
  lines.sort()
  lines.dedup()
  prove contents.has_just(lines, given)
  proof contents.counting_each_once(lines, given)

  io.make_folders(folder)
  _lock = io.lock(lock_path(folder))
  if io.exists(slots.path_in(folder)) or undo.is_pending(folder) {
    fail Refusal { message: "there's already an index there" }
  }

  if io.exists(variants_path(folder)) and io.read(variants_path(folder)) != variants_text.bytes {
    fail Refusal { message: "the folder already has a different variants.txt" }
  }

  if io.exists(activity.path_in(folder)) {
    fail Refusal { message: "the folder already has an activity.json" }
  }

  if history.is_in(folder) {
    fail Refusal { message: "the folder already has a history.txt or a lookup" }
  }

  io.save(variants_path(folder), variants_text)
  save_evenly(slots.path_in(folder), width, crc.crc32(0, variants_text), lines)

  // This comes last, or it would be in the way when an interrupted creation is repeated.
  Activity { entry_count: lines.size }.save(folder)
  lines.size
}

fn save_evenly(path: Path, width: Width, variants_checksum: u32, lines: [Text]) {
  claim if succeeds and contents.is_sorted(lines) {
    any saving.save(_, _, _, _) returned saved { contents.has_just(saved, lines) }
  }

  slot_count = layout.slot_count_for(lines.size)
  places = layout.spread(Stretch { start: 0, end: slot_count }, List.filled(lines.size, false))
  header = Header { width, slot_count, variants_checksum }
  proof unfold saving.save
  _saved = saving.save(path, header, places, rank => lines[rank])
  prove every saving.ask_for(asked, _) returned line { asked < lines.size and lines[asked] == line }
  prove if contents.is_sorted(lines) { contents.has_just(_saved, lines) } by {
    contents.laying_out(_saved, places, lines, lines)
  }
}

// This only reads what never changes, so it needs no lock.
pub fn Index.open(folder: Path) -> Index {
  Header { width, variants_checksum, .. } = Slots.of(io.open(slots.path_in(folder))).header
  variants = load_variants(folder, variants_checksum)
  Index { folder, filing: Filing { variants, width }, variants_checksum }
}

fn load_variants(folder: Path, checksum: u32) -> Variants {
  saved = io.read(variants_path(folder)) catch io.Error { reason: :missing, .. } {
    fail Damage { message: "variants.txt is missing" }
  }

  if crc.crc32(0, saved) == checksum and saved.utf8() is some(text) { return Variants.parse(text) }
  fail Damage { message: "variants.txt isn't the one that its entries were filed by" }
}

// The file has to be opened again for each turn, since another run may have replaced it.
fn Index.slots_of(self, take file: io.File) -> Slots {
  opened = Slots.of(file)
  if opened.header.width != @filing.width or opened.header.variants_checksum != @variants_checksum {
    fail io.error(slots.path_in(@folder), :changed)
  }

  opened
}

// Lets `change` have the file to itself, once any interrupted shuffle has been undone.
fn Index.writing<T: Owned, E>(self, change: fn(edit Slots) -> T fails E | io.Error | Damage) -> T {
  claim before undo.recover(_, _) { io.lock(shared: false) returned _ }

  // A file that was opened before the lock was taken might have been replaced by a growth.
  claim before io.open_to_write(_, _, _) {
    io.lock(lock_path(@folder), shared: false) returned _
  } except [change]

  _lock = io.lock(lock_path(@folder))
  var file = @slots_of(io.open_to_write(slots.path_in(@folder), create: false))
  undo.recover(@folder, edit file)
  change(edit file)
}

// Lets `read` look at the file while it's whole and nobody is changing it. This only needs
// permission to write if there's something to repair.
pub fn Index.reading<T: Owned, E>(
  self,
  read: fn(edit Slots) -> T fails E | io.Error | Damage,
) -> T {
  claim before io.open(_) { io.lock(lock_path(@folder)) returned _ } except [read]

  lock = io.lock(lock_path(@folder), shared: true)
  if not undo.is_pending(@folder) {
    var file = @slots_of(io.open(slots.path_in(@folder)))
    return read(edit file)
  }

  _ = take lock
  @writing((edit file) => read(edit file))
}

// Files a line that `filing` made, unless it's there already. Either way it's durable on return.
pub fn Index.add(self, line: Str, max_moves: MaxMoves = respreading.moves_per_shuffle) -> Outcome {
  claim before insertion.insert(_, _, inserted, _) { inserted == line and undo.recover returned _ }

  // No blank is taken on trust.
  claim before insertion.insert(_, file, _, _) {
    every found: List<Text> { file.remembers_truly(found) }
  }

  claim if succeeds { last insertion.insert returned outcome and outcome == result }

  // Nothing that it did, or that an earlier run left behind, can still be taken back.
  claim if succeeds { io.sync(@folder) returned _ and undo.is_settled() }

  @writing((edit file) => insertion.insert(@folder, edit file, line, max_moves))
}

// Makes a change, unless it's a repeat or is refused. If this returns, the change is durable. The
// changes of a list share one `memory`, and any other starts with a new one.
pub fn Index.change(
  self,
  instruction: Instruction,
  edit memory: Memory,
  max_moves: MaxMoves = respreading.moves_per_shuffle,
) -> Effect {
  claim before any_note.resolve(_, _, filing, request) {
    instruction == :any_note(request) and identical(filing, @filing) and undo.recover returned _
  }

  claim before changing.make(_, _, filing, row, _) {
    identical(filing, @filing) and undo.recover returned _ and match instruction {
      :exact(change) => row == NewRow { change, naming: :exact }
      :any_note(_) => last any_note.resolve returned change
        and row == NewRow { change, naming: :any_note }
    }
  }

  // With --any-note, the entry is found in the turn that changes it, so no other run can change its
  // note or add a namesake in between.
  claim before changing.make(_, _, _, _, _) {
    instruction is :exact(_) or after io.lock returned _ { any_note.resolve returned _ }
  }

  // The only blanks that are taken on trust are those that `memory` came with.
  claim before Index.try_change(_, file, _, _) {
    every found: List<Text> {
      if (old memory).is_true_of(file.lines(found)) { file.remembers_truly(found) }
    }
  }

  claim if succeeds {
    last changing.make returned some(effect) and effect == result
  }

  // Nothing that it did, or that an earlier run left behind, can still be taken back.
  claim if succeeds { io.sync(@folder) returned _ and undo.is_settled() }

  // It only takes another turn if the file had to grow first, which leaves no blanks to keep.
  loop {
    invariant every lines: List<Text> {
      if (old memory).is_true_of(lines) { memory.is_true_of(lines) }
    }

    made = @writing((edit file) => {
      memory.recall(edit file)
      effect = @try_change(edit file, instruction, max_moves)
      if effect is not none { memory.keep(@folder, file) }
      effect
    })

    if made is some(effect) { return effect }
  }
}

// Returns none if the file had to grow, and the change has yet to be made.
fn Index.try_change(
  self,
  edit file: Slots,
  instruction: Instruction,
  max_moves: MaxMoves,
) -> Effect? {
  // Looking for the entry doesn't make an entry pass for a blank.
  claim before changing.make(_, now, _, _, _) {
    every found: List<Text> {
      if now.began_as(found) and (old file).remembers_truly(found) { now.remembers_truly(found) }
    }
  }

  row = match instruction {
    :exact(change) => NewRow { change, naming: :exact }
    :any_note(request) => {
      NewRow { change: any_note.resolve(@folder, edit file, @filing, request), naming: :any_note }
    }
  }

  changing.make(@folder, edit file, @filing, row, max_moves)
}

// Refuses a change that would be refused now, and otherwise does nothing.
pub fn Index.vet(self, change: Change, edit memory: Memory) {
  claim before changing.judge(_, file, _, _) {
    every found: List<Text> {
      if (old memory).is_true_of(file.lines(found)) { file.remembers_truly(found) }
    }
  }

  @reading((edit file) => {
    memory.recall(edit file)
    _ = changing.judge(@folder, edit file, @filing, change)
    memory.keep(@folder, file)
  })
}

// Passes on the changes that have been made so far, oldest first, and then fails if any have been
// lost. Later ones only add to the history, so the lock isn't held while it's read, and a slow
// reader doesn't keep others waiting.
pub fn Index.read_history<E>(self, found: fn(Change) fails E | io.Error | Damage) {
  ends = @reading(_ => history.ends(@folder)) catch Damage(damage) {
    if @ends_if_short() is some(left) { history_audit.read_and_check(@folder, left, found) }
    fail damage
  }

  history_audit.read_and_check(@folder, ends, found)
}

// Recovery can't get past a history that's shorter than the undo record says, but its rows can
// still be read. For any other history, this returns none.
fn Index.ends_if_short(self) -> history.Ends? {
  claim if succeeds and result is not none {
    any undo.pending_mark(_) returned some(mark) {
      any history.size(_) returned size { size < mark.history_size }
    }
  }

  _lock = io.lock(lock_path(@folder), shared: true)
  mark = try undo.pending_mark(@folder)
  if history.size(@folder) < mark.history_size { history.ends(@folder) } else { none }
}
