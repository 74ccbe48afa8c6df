// The files in lookup/, which let a repeat be recognized without going through the history.
//
// Each of the history's rows is in one of them, which is chosen by the entry that it took out. A
// repeat with --any-note doesn't know that entry's note, so a change that's made that way is in a
// second one too, which is chosen by the other four fields. The files' names and the way that
// they're chosen are part of the index's format.
import crc
import io
import ./change { Change }
import ./entry { Entry }
import ./logs { Log }

// How a command names the entry that it changes. Each way has its own files, whose names begin so.
pub table Naming | prefix: Str {
  exact          | ""
  any_note       | "any-note-"
}

// What such a command knows of the entry.
fn Naming.key(self, entry: Entry) -> Text {
  match self {
    :exact => entry.row()
    :any_note => entry.without_note().row()
  }
}

pub type Bucket = Int where 0 <= it < 4096

pub data LookupFile { naming: Naming, bucket: Bucket }

// The file for changes to this entry.
pub fn LookupFile.of(entry: Entry, naming: Naming) -> LookupFile {
  LookupFile { naming, bucket: crc.crc32(0, naming.key(entry)) % 4096 }
}

// Returns none if it isn't the name of such a file.
pub fn LookupFile.named(name: Str) -> LookupFile? {
  for naming in Naming.all {
    if name.strip_prefix(naming.prefix)?.strip_suffix(".txt") is some(digits)
        and digits.parse_digits(16) is some(number)
        and Bucket.of(number) is some(bucket) {
      return LookupFile { naming, bucket }
    }
  }

  none
}

pub fn LookupFile.log(self, folder: Path) -> Log {
  log_named(folder, "{@naming.prefix}{@bucket.hex(3)}.txt")
}

pub fn path_in(folder: Path) -> Path { "{folder}/lookup" }

pub fn log_named(folder: Path, name: Str) -> Log {
  Log { name: "lookup/{name}", path: "{path_in(folder)}/{name}" }
}

// The name of everything in lookup/, which isn't made until the first change.
pub fn names(folder: Path) -> List<Text> {
  io.list_names(path_in(folder)) catch io.Error { reason: :missing, .. } { [] }
}

// Returns the changes that are filed under this entry when it's named this way, oldest first.
pub fn changes_to(folder: Path, entry: Entry, naming: Naming) -> List<Change> {
  log = LookupFile.of(entry, naming).log(folder)
  key = naming.key(entry)
  var changes = List<Change>()
  log.each_change(log.size(), change => {
    if naming.key(change.entry) == key { changes.push(change) }
  })

  changes
}
