// Turns what people submit into the lines of one index, or refuses it.
import io
import streams
import system
import ./entry { Entry }
import ./names { Variants }
import ./problems { Refusal }
import ./slots { Width }

// What an index's lines depend on. It's chosen when the index is created, and never changes.
pub data Filing { variants: Variants, width: Width }

// An entry that's too long is refused, since shortening it would lose its spelling.
pub fn Filing.line(self, entry: Entry) -> Text {
  claim if succeeds { result.size < @width and result == entry.line(@variants) }

  line = entry.line(@variants)
  if line.size >= @width {
    fail Refusal {
      message: "the entry needs a width of {line.size + 1} bytes, and the index has {@width}",
    }
  }

  line
}

// Reads every row of a file, or of standard input if there's no path, so that a mistake in any of
// them is found before anything is filed.
pub fn Filing.read_lines(self, path: Path?) -> List<Text> {
  var input = io.reader_or_stdin(path), rows = streams.LineReader.new(system.no_limit)
  var lines = List<Text>()
  while rows.next(() => input.next()) catch streams.LineTooLong(_) { panic("there's no limit") } {
    var row = rows.line()
    if rows.number == 1 and row.strip_prefix("\u{feff}") is some(rest) { row = rest }
    if row.is_empty() { continue }

    // What's left of a row may still be a valid one. A file is let off, as editors save them so.
    if path is none and not rows.line_with_ending().ends_with("\n") {
      fail refusal_at(rows.number, "it has no line break, so the input may have been cut off")
    }

    lines.push(@line(parse_row(row))) catch refusal {
      fail refusal_at(rows.number, refusal.message)
    }
  }

  lines
}

fn refusal_at(row_number: Size, why: Str) -> Refusal {
  Refusal { message: "row {row_number}: {why}" }
}

fn parse_row(row: [u8]) -> Entry {
  text = row.utf8() else fail Refusal { message: "it isn't UTF-8" }
  Entry.from_row(text) else fail Refusal {
    message: "expected a date, surname, forename, parish and perhaps a note, between tabs",
  }
}
