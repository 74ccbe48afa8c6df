// Compares history.txt with the lookup, to see whether either has lost rows or been edited.
import io
import ./change { Change }
import ./history { Ends, main_log }
import ./logs { line_of }
import ./lookup { LookupFile }
import ./problems { Damage }

// Passes on the changes that had been made when the files had these ends, oldest first, and then
// fails if the lookup shows that some were missing.
pub fn read_and_check<E>(folder: Path, ends: Ends, found: fn(Change) fails E | io.Error | Damage) {
  var line_counts = Map<List<u8>, Int>()
  main_log(folder).each_change(ends.history_size, change => {
    line_counts.increment(line_of(change).bytes)
    found(change)
  })

  check_none_missing(folder, ends, line_counts)
}

// The same change can be made again, so it's not enough for the history to have it once.
fn check_none_missing(folder: Path, ends: Ends, in_history: Map<List<u8>, Int>) {
  for name, size in ends.lookup_sizes {
    log = lookup.log_named(folder, name)
    var copies = Map<List<u8>, Int>()
    log.each_line(size, (_, line) => copies.increment(line))
    for line, count in copies {
      if count > (in_history.get(line) else 0) and logs.parse(line) is not none {
        fail main_log(folder).damage("is missing a row that {log.name} has")
      }
    }
  }
}

// Fails unless the lookup agrees with the history. The two checks share one reading of it.
pub fn check(folder: Path) {
  files = lookup.names(folder).filter_map(name => LookupFile.named(name))
  var exact = ExactCheck {}
  var any_note = AnyNoteCheck.new(folder, files.filter(file => file.naming is :any_note))
  main_log(folder).each_change(history.size(folder), change => {
    exact.see(change)
    any_note.see(change)
  })

  exact.finish(folder, files.filter(file => file.naming is :exact))
  any_note.finish(folder)
}

fn disagreement(folder: Path, file: LookupFile) -> Damage {
  file.log(folder).damage("doesn't agree with history.txt")
}

// Each of the ordinary files has to have just its share of the history's rows, in the same order.
type ExactCheck { expected: Map<LookupFile, Text> = Map() }

fn ExactCheck.see(edit self, change: Change) {
  @expected.get_or_insert(LookupFile.of(change.entry, :exact), "").add(line_of(change))
}

fn ExactCheck.finish(edit self, folder: Path, files: [LookupFile]) {
  for file in files { _ = @expected.get_or_insert(file, "") }
  for file, rows in @expected {
    saved = io.read(file.log(folder).path) catch io.Error { reason: :missing, .. } { [] }
    if saved != rows.bytes { fail disagreement(folder, file) }
  }
}

// The history doesn't say which changes were made with --any-note. So each of those files may have
// any of the rows in its share, so long as they're in the same order.
type AnyNoteCheck { unmatched: Map<LookupFile, Deque<Change>> }

fn AnyNoteCheck.new(folder: Path, files: [LookupFile]) -> AnyNoteCheck {
  var unmatched = Map<LookupFile, Deque<Change>>()
  for file in files {
    log = file.log(folder)
    edit changes = unmatched.get_or_insert(file, Deque())
    log.each_change(log.size(), change => changes.push_back(change))
  }

  AnyNoteCheck { unmatched }
}

fn AnyNoteCheck.see(edit self, change: Change) {
  if @unmatched.is_empty() { return }
  edit changes = @unmatched.get(LookupFile.of(change.entry, :any_note)) else return
  if changes.first() == change { _ = changes.pop_front() }
}

fn AnyNoteCheck.finish(self, folder: Path) {
  for file, changes in @unmatched {
    if changes.size > 0 { fail disagreement(folder, file) }
  }
}
