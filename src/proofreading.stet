// A proofreader's list of changes.
import ./change { Change }
import ./entry { Entry }
import ./index { Index }
import ./memory { Memory }
import ./problems { Refusal }
import ./rows

pub data Listed { row_number: Size, change: Change }

// Reads a whole list, from standard input if there's no path, and refuses it at its first bad row.
// No two rows share an entry, so making one can't spoil another, and the list can be repeated.
pub fn read_list(index: Index, path: Path?) -> List<Listed> {
  var listed = List<Listed>(), seen = Map<Entry, Size>(), memory = Memory.new()
  rows.each_row(path, (row_number, row) => {
    change = parse_row(row)
    for entry in change.entries() {
      if seen.get(entry) is some(earlier) {
        fail Refusal { message: "one of its entries is also in row {earlier}" }
      }
    }

    index.vet(change, edit memory)
    for entry in change.entries() { seen[entry] = row_number }
    listed.push(Listed { row_number, change })
  })

  listed
}

fn parse_row(row: Str) -> Change {
  Change.from_row(row) else fail Refusal {
    message: "expected withdraw and five fields, or correct and ten, between tabs",
  }
}
