import system { FakeDisk }
import ./history_audit
import ./logs { line_of }
import ./problems { Damage }
import ./samples { change_of, lay_out, make_change, numbered, tenfold }

with Fs, Disk, FileInfo, FileControl = FakeDisk.new()

fn add(change: Change, naming: Naming = :exact) {
  append("i", prepare("i", NewRow { change, naming }), change)
}

fn all_changes() -> List<Change> {
  var changes = List<Change>()
  history_audit.read_and_check("i", ends("i"), change => changes.push(change))
  changes
}

test "a folder with no history has an empty one" {
  io.make_folders("i")
  expect all_changes().is_empty() and latest("i", numbered(1)) is none
}

test "a row is in history.txt, and in the lookup under its old entry's checksum" {
  add(Change { entry: numbered(1) })
  row = "withdraw\t1850\tN000001\tÁine\tDoon\t\n"
  expect io.read_text("i/history.txt") == row and io.read_text("i/lookup/d62.txt") == row
}

test "the latest change is that of the same entry, whatever shares its file" {
  other = List
      .filled_by(20_000, n => numbered(n + 2))
      .first_where(entry => LookupFile.of(entry, :exact) == LookupFile.of(numbered(1), :exact))
    else panic("one does")
  changes: List<Change> = [
    Change { entry: numbered(1) },
    Change { entry: numbered(1), corrected: numbered(0) },
    Change { entry: other, corrected: numbered(1) },
  ]
  for change in changes { add(change) }
  expect all_changes() == changes
  expect latest("i", numbered(1)) == changes[1] and latest("i", other) == changes[2]
  expect latest("i", numbered(0)) is none
}

test "rewinding takes back a row, and only that" {
  first = Change { entry: numbered(1) }
  second = Change { entry: numbered(1), corrected: numbered(2) }
  add(first)
  mark = prepare("i", NewRow { change: second })
  append("i", mark, second)
  rewind("i", mark)
  expect all_changes() == [first] and latest("i", numbered(1)) == first
}

test "a history that's cut in mid-line is neither read nor added to" {
  change = Change { entry: numbered(1) }
  add(change)
  mark = prepare("i", NewRow { change })
  whole = io.read("i/history.txt")
  io.save("i/history.txt", whole[..each(1..whole.size)])
  expect all_changes() fails Damage { .. }
  expect prepare("i", NewRow { change }) fails Damage { .. }
  expect rewind("i", mark) fails Damage { .. }
}

fn withdrawal(n: Int, note: Str) -> Change { Change { entry: Entry { ..numbered(n), note } } }

test "a change that's made with --any-note is also found by its entry's other four fields" {
  other = List
      .filled_by(20_000, n => n + 2)
      .first_where(
        n => LookupFile.of(numbered(n), :any_note) == LookupFile.of(numbered(1), :any_note)
      )
    else panic("one does")
  add(withdrawal(1, "p. 7"), :any_note)
  add(withdrawal(1, "p. 8"))
  add(withdrawal(other, "p. 7"), :any_note)
  add(withdrawal(1, ""), :any_note)
  expect made_with_any_note("i", numbered(1)) == [withdrawal(1, "p. 7"), withdrawal(1, "")]
  expect made_with_any_note("i", numbered(0)).is_empty()
  expect io.read_text("i/lookup/any-note-d62.txt").count("\n") == 3
  expect all_changes().size == 4
  expect latest("i", withdrawal(1, "p. 7").entry) == withdrawal(1, "p. 7")
  history_audit.check("i")
}

test "rewinding takes back the extra row for --any-note too" {
  (first, second) = (withdrawal(1, "p. 7"), withdrawal(1, "p. 8"))
  add(first, :any_note)
  mark = prepare("i", NewRow { change: second, naming: :any_note })
  append("i", mark, second)
  rewind("i", mark)
  expect made_with_any_note("i", numbered(1)) == [first]
}

test "a check notices a row for --any-note that's made up, misplaced, repeated or cut" {
  (first, second, other) = (withdrawal(1, "p. 7"), withdrawal(1, "p. 8"), withdrawal(2, ""))
  for change in [first, second, other] { add(change, :any_note) }
  history_audit.check("i")
  io.save(
    "i/lookup/any-note-d62.txt",
    each(
      line_of(withdrawal(1, "p. 9")),
      line_of(other),
      line_of(second) + line_of(first),
      line_of(first).repeat(2),
      first.row(),
    ),
  )
  expect history_audit.check("i") fails Damage { .. }
}

test "a change that's made or interrupted while the history is printed is no damage" {
  opened = lay_out(64, slot => slot < 10, tenfold)
  _ = make_change(opened, :exact(change_of(20, none)))
  _ = opened.add(samples.line_of(20))
  later = change_of(each(20, 30), none)
  is_interrupted = each(false, true)
  var printed = List<Change>()
  opened.read_history(change => {
    printed.push(change)
    if is_interrupted { add(later, :any_note) } else { _ = make_change(opened, :exact(later)) }
  })

  expect printed == [change_of(20, none)]
}
