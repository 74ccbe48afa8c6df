// Gets past the blanks in a stretch, without reading any long run of them twice.
import ./contents { is_blank_in }
import ./layout { Stretch }
import ./scanning { Scan }
import ./slots { Placed, Slots }

// This skips the blanks that it knows of, and remembers those that it reads.
pub fn first_entry(edit file: Slots, stretch: Stretch) -> Placed? {
  claim file.header == old file.header
  claim every found: List<Text> { file.lines(found) == (old file).lines(found) }
  claim if succeeds and result is some(first) { stretch.has(first.slot) }

  // It passes over blanks, and nothing else.
  claim every found: List<Text> {
    if succeeds
        and file.began_as(found)
        and (old file).remembers_truly(found)
        and stretch.end <= found.size {
      is_blank_in(file.lines(found), stretch.start, result?.slot else stretch.end)
        and if result is some(first) {
          first.line != "" and file.lines(found)[first.slot] == first.line
        }
    }
  }

  claim every found: List<Text> {
    if file.began_as(found) and stretch.end <= found.size and (old file).remembers_truly(found) {
      file.remembers_truly(found)
    }
  }

  var first: Placed? = none, start = stretch.start
  while first is none and start < stretch.end {
    invariant start >= stretch.start and if first is some(one) { stretch.has(one.slot) }
    invariant every found: List<Text> {
      if file.began_as(found) and file.remembers_truly(found) and stretch.end <= found.size {
        is_blank_in(file.lines(found), stretch.start, first?.slot else min(start, stretch.end))
          and if first is some(one) { one.line != "" and file.lines(found)[one.slot] == one.line }
      }
    }

    known = file.blanks.run_from(start) else Stretch { start: stretch.end, end: stretch.end }
    if start < known.start {
      var scan = Scan.new(Stretch { start, end: min(known.start, stretch.end) })
      first = scan.next_entry(file)
    }

    start = known.end
  }

  file.remember(Stretch { start: stretch.start, end: first?.slot else stretch.end })
  first
}
