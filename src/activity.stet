// What recent additions tell the next one, kept in activity.json.
//
// All of it is a hint. If it's lost, stale or damaged, then blanks are placed less well or the file
// is counted again, but no entry is harmed. So it's saved without waiting for the disk.
// It does have to be saved before a blank is filled, since that's how memory.stet learns of it.
import io
import json { Json }
import ./layout

// `entry_count` saves reading the whole file to see how full it is. It's none if it isn't known.
// `recent` has the lines of the latest additions and corrections, oldest first.
pub data Activity { entry_count: Size? = none, recent: List<Text> = [] }

Activity is Json { is_saved = true }

pub fn path_in(folder: Path) -> Path { "{folder}/activity.json" }

pub fn Activity.load(folder: Path) -> Activity {
  saved = io.read(path_in(folder)) catch io.Error { reason: :missing, .. } { return Activity {} }
  json.try_decode<Activity>(saved.utf8_lossy()) else Activity {}
}

pub fn Activity.save(self, folder: Path) {
  io.save(path_in(folder), json.encode(self), durable: false)
}

pub fn Activity.note_recent(edit self, line: Str) {
  @recent.push(line)
  @recent = copy @recent.last_items(layout.busy_count)
}

pub fn Activity.note_addition(edit self, line: Str) {
  @note_recent(line)
  if @entry_count is some(count) { @entry_count = Size.of(count + 1) }
}

pub fn Activity.note_withdrawal(edit self) {
  if @entry_count is some(count) { @entry_count = Size.of(count - 1) }
}
