// The changes that have been made, as rows in history.txt, oldest first.
//
// Each row is in the lookup too. It's added to all of its files under one undo record, which says
// where they ended before.
import io
import ./change { Change }
import ./entry { Entry }
import ./logs { Log }
import ./lookup { Bucket, LookupFile, Naming }

// A change that's on its way to the history. Its naming decides which of the lookup's files get it.
pub data NewRow { change: Change, naming: Naming = :exact }

pub fn main_log(folder: Path) -> Log { Log { name: "history.txt", path: "{folder}/history.txt" } }

// Where the files that get a change's row end without it. This is saved in undo records.
pub data Mark { history_size: Size, bucket: Bucket, bucket_size: Size, any_note: BucketEnd? = none }

pub data BucketEnd { bucket: Bucket, size: Size }

// Each of those files, with its size.
fn Mark.logs(self, folder: Path) -> List<(Log, Size)> {
  var found: List<(Log, Size)> = [
    (main_log(folder), @history_size),
    (LookupFile { naming: :exact, bucket: @bucket }.log(folder), @bucket_size),
  ]

  if @any_note is some(end) {
    found.push((LookupFile { naming: :any_note, bucket: end.bucket }.log(folder), end.size))
  }

  found
}

// Returns where this row will go. Those files durably exist afterward.
pub fn prepare(folder: Path, row: NewRow) -> Mark {
  io.make_folders(lookup.path_in(folder))
  history_size = main_log(folder).prepare()
  exact = prepare_lookup(folder, row.change.entry, :exact)
  Mark {
    history_size,
    bucket: exact.bucket,
    bucket_size: exact.size,
    any_note: match row.naming {
      :exact => none
      :any_note => prepare_lookup(folder, row.change.entry, :any_note)
    },
  }
}

fn prepare_lookup(folder: Path, entry: Entry, naming: Naming) -> BucketEnd {
  file = LookupFile.of(entry, naming)
  BucketEnd { bucket: file.bucket, size: file.log(folder).prepare() }
}

// The row is durable when this returns.
pub fn append(folder: Path, mark: Mark, change: Change) {
  for (log, end) in mark.logs(folder) { log.append(end, change) }
}

// Durably takes back whatever was written after the mark. This makes no file longer.
pub fn rewind(folder: Path, mark: Mark) {
  for (log, end) in mark.logs(folder) { log.rewind(end) }
}

// The history's size in bytes.
pub fn size(folder: Path) -> Size { main_log(folder).size() }

// The size of history.txt, and of each of the lookup's files by its name. Once they've been read
// under the lock, those bytes never change.
pub type Ends { pub readonly history_size: Size, pub readonly lookup_sizes: Map<Text, Size> }

pub fn ends(folder: Path) -> Ends {
  names = lookup.names(folder).filter(name => LookupFile.named(name) is not none)
  Ends {
    history_size: size(folder),
    lookup_sizes: Map.of(names, name => (name, lookup.log_named(folder, name).size())),
  }
}

// Returns the latest change that took this entry out, if any has.
pub fn latest(folder: Path, entry: Entry) -> Change? {
  var changes = lookup.changes_to(folder, entry, :exact)
  changes.pop()
}

// Returns the changes that were made with --any-note to entries with this one's other four fields,
// oldest first.
pub fn made_with_any_note(folder: Path, entry: Entry) -> List<Change> {
  lookup.changes_to(folder, entry, :any_note)
}

// The folder has something under one of the history's names.
pub fn is_in(folder: Path) -> Bool {
  io.exists(main_log(folder).path) or io.exists(lookup.path_in(folder))
}
