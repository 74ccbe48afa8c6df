// Turns what people submit into the lines of one index, or refuses it.
import ./entry { Entry }
import ./headers { Width }
import ./names { Variants }
import ./problems { Refusal }
import ./rows

// What an index's lines depend on. It's chosen when the index is created, and never changes.
pub data Filing { variants: Variants, width: Width }

// An entry that's too long is refused, since shortening it would lose its spelling.
pub fn Filing.line(self, entry: Entry) -> Text {
  claim if succeeds { result.size < @width and result == entry.line(@variants) }

  line = entry.line(@variants)
  if line.size >= @width {
    fail Refusal {
      message: "the entry needs a width of {line.size + 1} bytes, and the index has {@width}",
    }
  }

  line
}

// Reads every row of a file, or of standard input if there's no path, so that a mistake in any of
// them is found before anything is filed.
pub fn Filing.read_lines(self, path: Path?) -> List<Text> {
  var lines = List<Text>()
  rows.each_row(path, (_, row) => lines.push(@line(parse_row(row))))
  lines
}

fn parse_row(row: Str) -> Entry {
  Entry.from_row(row) else fail Refusal {
    message: "expected a date, surname, forename, parish and perhaps a note, between tabs",
  }
}
