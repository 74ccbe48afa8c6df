// Reads the rows that people submit, from a file or from standard input.
import io
import streams
import system
import ./problems { Refusal }

// Passes each row that isn't empty to `accept`, with its number. Reads standard input if there's no
// path.
pub fn each_row<E>(path: Path?, accept: fn(Size, Str) fails E | io.Error | Refusal) {
  var input = Input.open(path), rows = streams.LineReader.new(system.no_limit)
  while rows.next(() => input.reader.next()) catch streams.LineTooLong(_) {
    panic("there's no limit")
  } {
    var row = rows.line()
    if rows.number == 1 and row.strip_prefix("\u{feff}") is some(rest) { row = rest }
    if row.is_empty() { continue }

    // What's left of a row may still be a valid one. A file is let off, as editors save them so.
    if not input.is_regular_file and not rows.line_with_ending().ends_with("\n") {
      fail refusal_at(rows.number, "it has no line break, so the input may have been cut off")
    }

    text = row.utf8() else fail refusal_at(rows.number, "it isn't UTF-8")
    accept(rows.number, text) catch Refusal(refusal) {
      fail refusal_at(rows.number, refusal.message)
    }
  }
}

pub fn refusal_at(row_number: Size, why: Str) -> Refusal {
  Refusal { message: "row {row_number}: {why}" }
}

// Standard input never counts as a regular file, even if it's redirected from one.
type Input { reader: io.Reader, is_regular_file: Bool }

fn Input.open(path: Path?) -> Input {
  named = path else return Input { reader: io.stdin(), is_regular_file: false }
  file = io.open(named)
  is_regular_file = file.stat().kind is :file
  Input { reader: file.into_reader(), is_regular_file }
}
