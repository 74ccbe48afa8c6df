// Finds baptisms by name and parish.
import io
import ./contents { is_sorted }
import ./entry { Entry }
import ./index { Index }
import ./layout { Stretch }
import ./locating
import ./names { Variants }
import ./problems { Damage }
import ./scanning { Scan }
import ./slots { Placed, Slots }

// A part that's none matches anything.
pub data Query { surname: Text?, forename: Text?, parish: Text? }

// How every line that matches begins.
fn Query.prefix(self, variants: Variants) -> Text {
  surname = @surname else return ""
  parish = @parish else return entry.surname_prefix(variants, surname)
  entry.parish_prefix(variants, surname, parish)
}

fn is_match(folded: Text?, name: Str) -> Bool { folded is none or folded == names.fold(name) }

// Passes each match to `found`, in the file's order. The lock is only held to read `page_size`
// lines at a time, so that a slow reader of the answer doesn't keep others from adding. Each page
// starts after the last line, and not its slot, since entries may have moved in between.
pub fn find<E>(
  index: Index,
  query: Query,
  page_size: Size = 4096,
  found: fn(Entry) fails E | io.Error | Damage | problems.Refusal,
) {
  require page_size > 0

  // No blank is taken on trust.
  claim before read_page(file, _, _, _) {
    every lines: List<Text> { file.remembers_truly(lines) }
  }

  prefix = query.prefix(index.filing.variants)
  forename = query.forename.map(name => names.fold(name))
  parish = query.parish.map(name => names.fold_required(name, "the parish"))
  var after = copy prefix
  loop {
    page = index.reading((edit file) => read_page(edit file, prefix, after, page_size))
    for Placed { slot, line } in page {
      candidate = Entry.from_line(line) else fail slots.damage_at(slot, "isn't an entry")
      if is_match(forename, candidate.forename) and is_match(parish, candidate.parish) {
        found(candidate)
      }
    }

    if page.size < page_size { return }
    after = page[page.size - 1].line
  }
}

// These are entries of the file that sort after `after`, each once and in order.
spec fn is_run(page: [Placed], lines: [Text], after: Str) -> Bool {
  every j, one in page {
    one.slot < lines.size
      and lines[one.slot] == one.line
      and one.line > after
      and every i in 0..j { page[i].slot < one.slot }
  }
}

fn read_page(edit file: Slots, prefix: Str, after: Str, page_size: Size) -> List<Placed> {
  require after.starts_with(prefix), page_size > 0
  claim if succeeds {
    every one in result { one.line.starts_with(prefix) }
  }

  // It has the file's next entries with this prefix, each once and in order, and skips none.
  claim every found: List<Text> {
    lines = file.lines(found)
    if succeeds
        and file.began_as(found)
        and (old file).remembers_truly(found)
        and is_sorted(lines) {
      is_run(result, lines, after) and every slot, line in lines {
        if line > after and line.starts_with(prefix) {
          result.any(one => one.slot == slot)
            or (result.size == page_size and line > result[result.size - 1].line)
        }
      }
    }
  }

  var page = List<Placed>()
  var scan = Scan.new(Stretch { start: locating.boundary(edit file, after), end: file.all().end })
  while page.size < page_size and scan.next_entry(file) is some(Placed { slot, line }) {
    invariant every one in page { one.line.starts_with(prefix) and one.slot < scan.rest.start }
    invariant every found: List<Text> {
      lines = file.lines(found)
      if file.began_as(found) and (old file).remembers_truly(found) and is_sorted(lines) {
        is_run(page, lines, after) and every passed in 0..scan.rest.start {
          lines[passed] <= after or page.any(one => one.slot == passed)
        }
      }
    }

    // In a file that someone has put out of order, the pages could otherwise go round forever.
    if line < (page.last()?.line else after) { fail slots.damage_at(slot, "is out of order") }
    if line == after { continue }
    if not line.starts_with(prefix) {
      prove every later: Text {
        if after <= line <= later { not later.starts_with(prefix) }
      } by {
        contents.prefix_is_contiguous(prefix.bytes, after.bytes, line.bytes, later.bytes)
      }

      break
    }

    page.push(Placed { slot, line })
  }

  page
}
