// The changes that have been made, as rows in history.txt, oldest first.
//
// Each row is also in one of the files in lookup/, which is chosen by the entry that it took out.
// So a repeat can be recognized without going through the history. A repeat with --any-note doesn't
// know that entry's note, so a change that's made that way is in a second file there too, which is
// chosen by the other four fields. Rows are only ever added to the ends of these files, under an
// undo record that says where they ended before.
import crc
import io
import streams
import system
import ./change { Change }
import ./entry { Entry }
import ./problems { Damage }

// Which of the lookup's files. This is part of the index's format, as is `bucket_of`.
pub type Bucket = Int where 0 <= it < 4096

fn bucket_of(entry: Entry) -> Bucket { crc.crc32(0, entry.row()) % 4096 }

fn any_note_bucket_of(entry: Entry) -> Bucket { bucket_of(entry.without_note()) }

// How a command named the entry that it changes.
pub type Naming = exact | any_note

// A change that's on its way to the history. Its naming decides which of the lookup's files get it.
pub data NewRow { change: Change, naming: Naming = :exact }

// One of the files, by its name inside the index's folder.
type Log { name: Text, path: Path }

fn main_log(folder: Path) -> Log { Log { name: "history.txt", path: "{folder}/history.txt" } }

fn lookup_path(folder: Path) -> Path { "{folder}/lookup" }

fn lookup_log(folder: Path, name: Str) -> Log {
  Log { name: "lookup/{name}", path: "{lookup_path(folder)}/{name}" }
}

fn bucket_log(folder: Path, bucket: Bucket) -> Log { lookup_log(folder, "{bucket.hex(3)}.txt") }

fn any_note_log(folder: Path, bucket: Bucket) -> Log {
  lookup_log(folder, "any-note-{bucket.hex(3)}.txt")
}

fn Log.damage(self, what: Str) -> Damage { Damage { message: "{@name} {what}" } }

// A file isn't made until it gets its first row.
fn Log.size(self) -> Size {
  file = io.open(@path) catch io.Error { reason: :missing, .. } { return 0 }
  file.size()
}

// Passes on the lines in the file's first `size` bytes, with their numbers and line breaks.
fn Log.each_line<E>(self, size: Size, found: fn(Size, [u8]) fails E | io.Error) {
  if size == 0 { return }
  var input = io.open(@path).into_reader(max_bytes: size)
  var rows = streams.LineReader.new(system.no_limit)
  while rows.next(() => input.next()) catch streams.LineTooLong(_) { panic("there's no limit") } {
    found(rows.number, rows.line_with_ending())
  }
}

// Passes on the changes in the file's first `size` bytes. If a line isn't one, it fails at the end,
// so that those after it aren't held back.
fn Log.each_change<E>(self, size: Size, found: fn(Change) fails E | io.Error | Damage) {
  var first_bad: Size? = none
  @each_line(size, (number, line) => match parse(line) {
    some(change) => found(change)
    none => first_bad = first_bad else number
  })

  if first_bad is some(number) { fail @damage("line {number} isn't a change") }
}

// Unlike a proofreader's row, this has to be whole.
fn parse(line: [u8]) -> Change? {
  change = try Change.from_row(try (try line.strip_suffix("\n")).utf8())
  if line_of(change).bytes == line { change } else { none }
}

fn line_of(change: Change) -> Text { "{change.row()}\n" }

// Makes the file if it's missing, and returns its size.
fn Log.prepare(self) -> Size {
  file = io.open_to_write(@path)
  size = file.size()
  if size > 0 and file.read_exact(size - 1, 1) != "\n".bytes { fail @damage("ends in mid-line") }
  size
}

fn Log.append(self, size: Size, change: Change) {
  claim before io.File.write_at(_, at, bytes) { at == size and bytes == line_of(change).bytes }
  claim if succeeds {
    io.File.write_at returned _ and after io.File.write_at returned _ { io.File.sync returned _ }
  }

  file = io.open_to_write(@path, create: false)
  file.write_at(size, line_of(change))
  file.sync()
}

fn Log.rewind(self, size: Size) {
  claim before io.File.resize(_, cut_to) { cut_to == size }
  claim if succeeds {
    io.File.resize returned _ and after io.File.resize returned _ { io.File.sync returned _ }
  }

  file = io.open_to_write(@path, create: false) catch io.Error { reason: :missing, .. } {
    fail @damage("is missing")
  }

  if file.size() < size { fail @damage("is shorter than undo.json says") }
  file.resize(size)
  file.sync()
}

// Where the files that get a change's row end without it.
pub data Mark { history_size: Size, bucket: Bucket, bucket_size: Size, any_note: BucketEnd? = none }

pub data BucketEnd { bucket: Bucket, size: Size }

// Returns where this row will go. Those files durably exist afterward.
pub fn prepare(folder: Path, row: NewRow) -> Mark {
  io.make_folders(lookup_path(folder))
  bucket = bucket_of(row.change.entry)
  Mark {
    history_size: main_log(folder).prepare(),
    bucket,
    bucket_size: bucket_log(folder, bucket).prepare(),
    any_note: match row.naming {
      :exact => none
      :any_note => prepare_any_note(folder, any_note_bucket_of(row.change.entry))
    },
  }
}

fn prepare_any_note(folder: Path, bucket: Bucket) -> BucketEnd {
  BucketEnd { bucket, size: any_note_log(folder, bucket).prepare() }
}

// The row is durable when this returns.
pub fn append(folder: Path, mark: Mark, change: Change) {
  main_log(folder).append(mark.history_size, change)
  bucket_log(folder, mark.bucket).append(mark.bucket_size, change)
  if mark.any_note is some(end) { any_note_log(folder, end.bucket).append(end.size, change) }
}

// Durably takes back whatever was written after the mark. This makes no file longer.
pub fn rewind(folder: Path, mark: Mark) {
  main_log(folder).rewind(mark.history_size)
  bucket_log(folder, mark.bucket).rewind(mark.bucket_size)
  if mark.any_note is some(end) { any_note_log(folder, end.bucket).rewind(end.size) }
}

// The history's size in bytes.
pub fn size(folder: Path) -> Size { main_log(folder).size() }

// The size of history.txt, and of each of the lookup's files by its name. Once they've been read
// under the lock, those bytes never change.
pub type Ends { history_size: Size, lookup_sizes: Map<Text, Size> }

pub fn ends(folder: Path) -> Ends {
  names = lookup_names(folder).filter(name => {
    (bucket_in(name, "") else bucket_in(name, "any-note-")) is not none
  })

  Ends {
    history_size: size(folder),
    lookup_sizes: Map.of(names, name => (name, lookup_log(folder, name).size())),
  }
}

fn lookup_names(folder: Path) -> List<Text> {
  io.list_names(lookup_path(folder)) catch io.Error { reason: :missing, .. } { [] }
}

// Passes on the changes that had been made when the files had these ends, oldest first. If the
// lookup shows that some are missing, it passes on those that are left and then fails.
pub fn each_change<E>(folder: Path, ends: Ends, found: fn(Change) fails E | io.Error | Damage) {
  var left = Map<List<u8>, Int>()
  main_log(folder).each_change(ends.history_size, change => {
    left.increment(line_of(change).bytes)
    found(change)
  })

  // The same change can be made again, so it's not enough for the history to have it once.
  for name, lookup_size in ends.lookup_sizes {
    log = lookup_log(folder, name)
    var copies = Map<List<u8>, Int>()
    log.each_line(lookup_size, (_, line) => copies.increment(line))
    if copies.any((line, count) => count > (left.get(line) else 0) and parse(line) is not none) {
      fail main_log(folder).damage("is missing a row that {log.name} has")
    }
  }
}

// Returns the latest change that took this entry out, if any has.
pub fn latest(folder: Path, entry: Entry) -> Change? {
  log = bucket_log(folder, bucket_of(entry))
  var last: Change? = none
  log.each_change(log.size(), change => {
    if change.entry == entry { last = change }
  })

  last
}

// Returns the changes that were made with --any-note to entries with this one's other four fields,
// oldest first.
pub fn made_with_any_note(folder: Path, entry: Entry) -> List<Change> {
  log = any_note_log(folder, any_note_bucket_of(entry))
  var changes = List<Change>()
  log.each_change(log.size(), change => {
    if change.entry.without_note() == entry.without_note() { changes.push(change) }
  })

  changes
}

// Reads all of the history, and fails unless the lookup has the same rows in the same order. The
// history doesn't say which were made with --any-note, so those files may have any of their rows.
pub fn check(folder: Path) {
  var expected = Map<Bucket, Text>(), unmatched = Map<Bucket, Deque<Change>>()
  names = lookup_names(folder)
  for name in names {
    if bucket_in(name, "any-note-") is some(bucket) {
      log = any_note_log(folder, bucket)
      edit changes = unmatched.get_or_insert(bucket, Deque())
      log.each_change(log.size(), change => changes.push_back(change))
    }
  }

  main_log(folder).each_change(size(folder), change => {
    expected.get_or_insert(bucket_of(change.entry), "").add(line_of(change))
    if not unmatched.is_empty()
        and edit unmatched.get(any_note_bucket_of(change.entry)) is some(changes)
        and changes.first() == change {
      _ = changes.pop_front()
    }
  })

  for name in names {
    if bucket_in(name, "") is some(bucket) { _ = expected.get_or_insert(bucket, "") }
  }

  for bucket, rows in expected {
    log = bucket_log(folder, bucket)
    saved = io.read(log.path) catch io.Error { reason: :missing, .. } { [] }
    if saved != rows.bytes { fail log.damage("doesn't agree with history.txt") }
  }

  for bucket, changes in unmatched {
    if changes.size > 0 {
      fail any_note_log(folder, bucket).damage("doesn't agree with history.txt")
    }
  }
}

// Which bucket a file in the lookup is for, if its name begins with this prefix.
fn bucket_in(name: Str, prefix: Str) -> Bucket? {
  digits = try (try name.strip_prefix(prefix)).strip_suffix(".txt")
  Bucket.of(try digits.parse_digits(16))
}

// The folder has something under one of the history's names.
pub fn is_in(folder: Path) -> Bool {
  io.exists(main_log(folder).path) or io.exists(lookup_path(folder))
}
