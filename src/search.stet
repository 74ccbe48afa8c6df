// Finds baptisms by name and parish.
import io
import ./entry { Entry }
import ./index { Index }
import ./layout { Stretch }
import ./names { Variants }
import ./problems { Damage }
import ./slots { Placed, Scan, Slots }

// A part that's none matches anything.
pub data Query { surname: Text?, forename: Text?, parish: Text? }

// How every line that matches begins.
fn Query.prefix(self, variants: Variants) -> Text {
  surname = @surname else return ""
  parish = @parish else return entry.surname_prefix(variants, surname)
  entry.parish_prefix(variants, surname, parish)
}

fn is_match(folded: Text?, name: Str) -> Bool { folded is none or folded == names.fold(name) }

// Passes each match to `found`, in the file's order. The lock is only held to read `page_size`
// lines at a time, so that a slow reader of the answer doesn't keep others from adding. Each page
// starts after the last line, and not its slot, since entries may have moved in between.
pub fn find<E>(
  index: Index,
  query: Query,
  page_size: Size = 4096,
  found: fn(Entry) fails E | io.Error | Damage | problems.Refusal,
) {
  require page_size > 0

  prefix = query.prefix(index.filing.variants)
  forename = query.forename.map(name => names.fold(name))
  parish = query.parish.map(name => names.fold_required(name, "the parish"))
  var after = copy prefix
  loop {
    page = index.reading(file => read_page(file, prefix, after, page_size))
    for Placed { slot, line } in page {
      candidate = Entry.from_line(line) else fail slots.damage_at(slot, "isn't an entry")
      if is_match(forename, candidate.forename) and is_match(parish, candidate.parish) {
        found(candidate)
      }
    }

    if page.size < page_size { return }
    after = page[page.size - 1].line
  }
}

fn read_page(file: Slots, prefix: Str, after: Str, page_size: Size) -> List<Placed> {
  var page = List<Placed>()
  var scan = Scan.new(Stretch { start: file.boundary(after), end: file.all().end })
  while page.size < page_size and file.next_entry(edit scan) is some(Placed { slot, line }) {
    // In a file that someone has put out of order, the pages could otherwise go round forever.
    if line < (page.last()?.line else after) { fail slots.damage_at(slot, "is out of order") }
    if line == after { continue }
    if not line.starts_with(prefix) { break }
    page.push(Placed { slot, line })
  }

  page
}
