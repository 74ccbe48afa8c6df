// Decides whether a change can be made, and makes it.
//
// A change is one shuffle of at most two slots. If a correction needs room, that's made first, with
// the old reading still filed, so a crash meanwhile leaves just the entries that there were.
import ./activity { Activity }
import ./change { Change }
import ./contents { belongs_at, is_blank_in, is_changed, is_sorted }
import ./filing { Filing }
import ./fullness
import ./history { NewRow }
import ./insertion
import ./layout { Stretch }
import ./locating
import ./problems { Refusal }
import ./respreading { MaxMoves, respread }
import ./room
import ./saving
import ./slots { Placed, Slots }
import ./undo

// What a change that isn't refused comes to.
pub type Verdict = repeat | withdraw(slot: Size) | correct(Correction)

// `old_line` is at `old_slot`, and `new_line` belongs in `gap`.
pub data Correction { old_line: Text, old_slot: Size, new_line: Text, gap: Stretch }

spec fn Correction.suits(self, lines: [Text]) -> Bool {
  @old_line != ""
    and lines.get(@old_slot) == @old_line
    and belongs_at(lines, @gap.start, @new_line)
    and is_blank_in(lines, @gap.start, @gap.end)
}

pub fn no_such_entry() -> Refusal { Refusal { message: "no such entry" } }

// This only reads, and only looks at the history if the entry is absent.
pub fn judge(folder: Path, edit file: Slots, filing: Filing, change: Change) -> Verdict {
  claim never uses files except [files.read]
  claim if succeeds and result is not :repeat { history.latest never called }
  claim if succeeds and result is :repeat {
    any history.latest(_, sought) returned latest { sought == change.entry and latest == change }
  }

  claim if succeeds {
    match result {
      :repeat => true
      :withdraw(_) => change.corrected is none
      :correct(correction) => correction.gap.end <= file.header.slot_count
        and correction.old_line == filing.line(change.entry)
        and change.corrected is some(corrected)
        and correction.new_line == filing.line(corrected)
    }
  }

  claim every found: List<Text> {
    lines = file.lines(found)
    if succeeds
        and file.began_as(found)
        and (old file).remembers_truly(found)
        and is_sorted(lines) {
      match result {
        :repeat => not lines.has(filing.line(change.entry))
        :withdraw(slot) => lines.get(slot) == filing.line(change.entry)
        :correct(correction) => correction.suits(lines)
      }
    }
  }

  claim every found: List<Text> {
    if succeeds and file.began_as(found) and (old file).remembers_truly(found) {
      file.remembers_truly(found)
    }
  }

  // An entry that couldn't be filed never was.
  old_line = filing.line(change.entry) catch _ { fail no_such_entry() }
  :filed(slot) = locating.locate(edit file, old_line) else {
    if history.latest(folder, change.entry) == change { return :repeat }
    fail no_such_entry()
  }

  corrected = change.corrected else return :withdraw(slot)
  new_line = filing.line(corrected)
  :absent(gap) = locating.locate(edit file, new_line)
    else fail Refusal { message: "the corrected entry is already in the index" }

  :correct(Correction { old_line, old_slot: slot, new_line, gap })
}

pub type Effect = made | already_made

// The change is durable when this returns an effect. The file must have been recovered. If it had
// to be replaced by a larger one, this returns none, and the change has yet to be made.
pub fn make(
  folder: Path,
  edit file: Slots,
  filing: Filing,
  row: NewRow,
  max_moves: MaxMoves,
) -> Effect? {
  // A sorted file stays sorted. It loses the old entry, gains any new reading that it didn't have,
  // and keeps every other entry exactly once. A repeat is only reported if the old entry isn't
  // there.
  claim every found: List<Text> {
    before = (old file).lines(found)
    if succeeds
        and result is some(effect)
        and file.began_as(found)
        and (old file).remembers_truly(found)
        and is_sorted(before) {
      removed = filing.line(row.change.entry)
      before.has(removed) == (effect is :made)
        and if effect is :made {
          match row.change.corrected {
            none => is_changed(file.lines(found), before, removed, "")
            some(corrected) => not before.has(filing.line(corrected))
              and is_changed(file.lines(found), before, removed, filing.line(corrected))
          }
        }
    }
  }

  // If the file had to grow first, the new one has just the entries that the old one had.
  claim every found: List<Text> {
    before = (old file).lines(found)
    if succeeds
        and result is none
        and file.began_as(found)
        and (old file).remembers_truly(found)
        and is_sorted(before) {
      any saving.save(_, _, _, _) returned saved { contents.has_just(saved, before) }
    }
  }

  // A change that's made has its row added to the history, once. Nothing else adds one.
  claim history.append.calls.size <= 1
  claim before undo.shuffle(_, _, _, changes, added) {
    added is none or (added == row and changes.size <= 2)
  }

  claim if succeeds { (result == :made) == (history.append returned _) }

  // A refusal or a repeat writes nothing.
  claim never uses files except [files.read, withdraw, correct]
  claim if fails Refusal or (succeeds and result == :already_made) {
    withdraw never called and correct never called
  }

  claim if succeeds { undo.is_settled() }

  match judge(folder, edit file, filing, row.change) {
    :repeat => :already_made
    :withdraw(slot) => {
      withdraw(folder, edit file, row, slot)
      :made
    }
    :correct(correction) => correct(folder, edit file, row, correction, max_moves)
  }
}

fn withdraw(folder: Path, edit file: Slots, row: NewRow, slot: Size) {
  // It writes one blank, and moves nothing.
  claim before Slots.write(_, written, _) { written == slot }
  claim every found: List<Text> {
    before = (old file).lines(found)
    if succeeds and file.began_as(found) and slot < found.size {
      file.lines(found) == before.with_item_at(slot, "")
    }
  }

  var activity = Activity.load(folder)
  overwrite(folder, edit file, row, slot, "")

  // This comes last, since a count that's too low would let the file pass its limit.
  activity.note_withdrawal()
  activity.save(folder)
}

fn correct(
  folder: Path,
  edit file: Slots,
  row: NewRow,
  correction: Correction,
  max_moves: MaxMoves,
) -> Effect? {
  proved require correction.gap.end <= file.header.slot_count
  claim if succeeds { result != :already_made }
  claim every found: List<Text> {
    before = (old file).lines(found)
    if succeeds
        and result == :made
        and file.began_as(found)
        and (old file).remembers_truly(found)
        and correction.suits(before) {
      is_changed(file.lines(found), before, correction.old_line, correction.new_line)
    }
  }

  claim every found: List<Text> {
    before = (old file).lines(found)
    if succeeds and result is none and file.began_as(found) and correction.suits(before) {
      any saving.save(_, _, _, _) returned saved { contents.has_just(saved, before) }
    }
  }

  // It only respreads if there's no blank in the new reading's place, and then the smallest stretch
  // with room.
  claim before respread(_, _, survey, _, _) {
    every found: List<Text> {
      if (old file).began_as(found) {
        correction.gap.size() == 0
          and room.is_smallest_with_room(
            (old file).lines(found),
            fullness.candidates_without(
              correction.old_slot,
              correction.gap.start,
              old file.header.slot_count,
            ),
            survey.stretch,
          )
      }
    }
  }

  // A list that remembers blanks relies on this to know that it has to forget them.
  claim before Slots.write(_, slot, _) { slot == correction.old_slot or Activity.save returned _ }

  // The file is only rewritten if it's already over 70% full, by a true count.
  claim never uses saving.save except [insertion.grow]
  claim before insertion.grow(_, _, survey, _) {
    10 * survey.places.size > 7 * old file.header.slot_count and every found: List<Text> {
      if (old file).began_as(found) {
        survey.places.size == contents.entry_count((old file).lines(found), (old file).all())
      }
    }
  }

  Correction { old_line, old_slot, new_line, gap } = correction
  if old_slot + 1 == gap.start or old_slot == gap.end {
    overwrite(folder, edit file, row, old_slot, new_line)
    return :made
  }

  var activity = Activity.load(folder)
  activity.note_recent(new_line)
  way = room.find_for_correction(file, gap, old_slot, edit activity)
  activity.save(folder)

  match way {
    :blank(slot) => refile(folder, edit file, row, old_slot, Placed { slot, line: new_line })
    :respread(survey) => {
      slot = respread(folder, edit file, survey, new_line: none, max_moves: max_moves)
      :filed(moved_to) =
        locating.locate(edit file, old_line) else fail slots.damage_at(old_slot, "is out of order")
      refile(folder, edit file, row, moved_to, Placed { slot, line: new_line })
    }
    :grow(survey) => {
      _ = insertion.grow(folder, file, survey, new_line: none)
      return none
    }
  }

  :made
}

fn refile(folder: Path, edit file: Slots, row: NewRow, old_slot: Size, new: Placed) {
  claim file.header == old file.header
  claim every found: List<Text> {
    before = (old file).lines(found)
    if succeeds
        and file.began_as(found)
        and belongs_at(before, new.slot, new.line)
        and before.get(new.slot) == ""
        and before.get(old_slot) is some(removed)
        and removed != "" {
      is_changed(file.lines(found), before, removed, new.line)
    }
  }

  stretch = Stretch { start: min(old_slot, new.slot), end: max(old_slot, new.slot) + 1 }
  changes = [Placed { slot: old_slot, line: "" }, new]
  undo.shuffle(folder, edit file, stretch, changes, row)
}

fn overwrite(folder: Path, edit file: Slots, row: NewRow, slot: Size, line: Str) {
  claim every found: List<Text> {
    if succeeds and file.began_as(found) and slot < found.size {
      file.lines(found) == (old file).lines(found).with_item_at(slot, line)
    }
  }

  stretch = Stretch { start: slot, end: slot + 1 }
  undo.shuffle(folder, edit file, stretch, [Placed { slot, line }], row)
}
