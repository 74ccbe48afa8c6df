// A *log* is a file of changes, one to a line, as history.txt and the lookup's files are. It's only
// ever added to at its end, or cut back to an earlier end.
import io
import streams
import system
import ./change { Change }
import ./problems { Damage }

// `name` is where it is inside the index's folder.
pub data Log { name: Text, path: Path }

pub fn Log.damage(self, what: Str) -> Damage { Damage { message: "{@name} {what}" } }

// A file isn't made until it gets its first row.
pub fn Log.size(self) -> Size {
  file = io.open(@path) catch io.Error { reason: :missing, .. } { return 0 }
  file.size()
}

// Passes on the lines in the file's first `size` bytes, with their numbers and line breaks.
pub fn Log.each_line<E>(self, size: Size, found: fn(Size, [u8]) fails E | io.Error) {
  if size == 0 { return }
  var input = io.open(@path).into_reader(max_bytes: size)
  var rows = streams.LineReader.new(system.no_limit)
  while rows.next(() => input.next()) catch streams.LineTooLong(_) { panic("there's no limit") } {
    found(rows.number, rows.line_with_ending())
  }
}

// Passes on the changes in the file's first `size` bytes. If a line isn't one, it fails at the end,
// so that those after it aren't held back.
pub fn Log.each_change<E>(self, size: Size, found: fn(Change) fails E | io.Error | Damage) {
  var first_bad: Size? = none
  @each_line(size, (number, line) => match parse(line) {
    some(change) => found(change)
    none => first_bad = first_bad else number
  })

  if first_bad is some(number) { fail @damage("line {number} isn't a change") }
}

// Unlike a proofreader's row, this has to be whole.
pub fn parse(line: [u8]) -> Change? {
  change = try Change.from_row(try (try line.strip_suffix("\n")).utf8())
  if line_of(change).bytes == line { change } else { none }
}

pub fn line_of(change: Change) -> Text { "{change.row()}\n" }

// Makes the file if it's missing, and returns its size.
pub fn Log.prepare(self) -> Size {
  file = io.open_to_write(@path)
  size = file.size()
  if size > 0 and file.read_exact(size - 1, 1) != "\n".bytes { fail @damage("ends in mid-line") }
  size
}

pub fn Log.append(self, size: Size, change: Change) {
  claim before io.File.write_at(_, at, bytes) { at == size and bytes == line_of(change).bytes }
  claim if succeeds {
    io.File.write_at returned _ and after io.File.write_at returned _ { io.File.sync returned _ }
  }

  file = io.open_to_write(@path, create: false)
  file.write_at(size, line_of(change))
  file.sync()
}

pub fn Log.rewind(self, size: Size) {
  claim before io.File.resize(_, cut_to) { cut_to == size }
  claim if succeeds {
    io.File.resize returned _ and after io.File.resize returned _ { io.File.sync returned _ }
  }

  file = io.open_to_write(@path, create: false) catch io.Error { reason: :missing, .. } {
    fail @damage("is missing")
  }

  if file.size() < size { fail @damage("is shorter than undo.json says") }
  file.resize(size)
  file.sync()
}
