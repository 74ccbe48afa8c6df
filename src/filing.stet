// Turns what people submit into the lines of one index, or refuses it.
import io
import ./entry { Entry }
import ./names { Variants }
import ./problems { Refusal }
import ./slots { Width }

// What an index's lines depend on. It's chosen when the index is created, and never changes.
pub data Filing { variants: Variants, width: Width }

// An entry that's too long is refused, since shortening it would lose its spelling.
pub fn Filing.line(self, entry: Entry) -> Text {
  claim if succeeds { result.size < @width and result == entry.line(@variants) }

  line = entry.line(@variants)
  if line.size >= @width {
    fail Refusal {
      message: "the entry needs a width of {line.size + 1} bytes, and the index has {@width}",
    }
  }

  line
}

// Reads every row, so that a mistake in any of them is found before anything is filed.
pub fn Filing.read_lines(self, take rows: io.Reader) -> List<Text> {
  var lines = List<Text>(), row_number = 0
  rows.each_line(row => {
    row_number += 1
    if row.is_empty() { return }
    lines.push(@line(parse_row(row))) catch refusal {
      fail Refusal { message: "row {row_number}: {refusal.message}" }
    }
  })

  lines
}

fn parse_row(row: [u8]) -> Entry {
  text = row.utf8() else fail Refusal { message: "it isn't UTF-8" }
  Entry.from_row(text) else fail Refusal {
    message: "expected a date, surname, forename, parish and perhaps a note, between tabs",
  }
}
