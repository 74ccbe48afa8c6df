// Respreads a stretch around a new line, in shuffles that each leave the file sorted.
import io
import ./contents { has_just, is_filed, is_moved }
import ./layout { Stretch }
import ./plan { Move, Plan }
import ./room { Survey }
import ./slots { Placed, Slots }
import ./undo

// A move changes two slots, so this keeps every undo record small, however wide the stretch.
pub const moves_per_shuffle = 256
pub type MaxMoves = Int where 1 <= it <= moves_per_shuffle

// Makes room for the line that was surveyed for, and returns its slot. If `new_line` is given, it
// goes in with the last shuffle, and otherwise that slot is left blank. If an earlier shuffle is
// interrupted, the stretch is left partly respread, which is as good a file as any.
pub fn respread(
  folder: Path,
  edit file: Slots,
  survey: Survey,
  new_line: Str?,
  max_moves: MaxMoves,
) -> Size {
  // Every byte that's written is in the stretch that's recorded.
  claim before io.File.write_at(_, at, bytes) {
    (old file).is_within(survey.stretch, at, bytes.size)
  }

  claim before undo.shuffle(_, _, recorded, _, row) { recorded == survey.stretch and row is none }
  claim before undo.shuffle(_, _, _, changes, _) { changes.size <= 2 * max_moves + 1 }
  claim before undo.save_record(_, record) { record.old_slots.size <= 2 * max_moves + 1 }
  claim file.header == old file.header
  claim never uses files except [files.read, undo.shuffle]
  claim if succeeds { undo.is_settled() }

  claim every found: List<Text> {
    if (old file).remembers_truly(found) { file.remembers_truly(found) }
  }

  // It ends with the entries that it began with and the new one, each once and in order.
  claim every found: List<Text> {
    before = (old file).lines(found)
    if succeeds
        and new_line is some(line)
        and file.began_as(found)
        and survey.is_for(before, line) {
      is_filed(file.lines(found), before, line, result)
    }
  }

  // With no new line, it ends with the same entries, and a blank where the surveyed line belongs.
  claim every found: List<Text> {
    before = (old file).lines(found)
    every coming: Text {
      if succeeds and new_line is none and file.began_as(found) and survey.is_for(before, coming) {
        contents.has_room_for(file.lines(found), before, coming, result)
      }
    }
  }

  // As each shuffle starts, the file is sorted and has the entries that it began with. That's the
  // file that recovery puts back if the shuffle is interrupted.
  claim before shuffle(_, now, _, _) {
    every found: List<Text> {
      before = (old file).lines(found)
      if now.began_as(found) and survey.describes(before) { has_just(now.lines(found), before) }
    }
  }

  spec original = file
  stretch = survey.stretch
  (new_slot, targets) = survey.spread_over(stretch)
  spec planned = targets
  var moves = Plan.new(stretch, survey.places, targets)
  var changes = Map<Size, Text>(), move_count = 0
  while moves.next_move() is some(move) {
    invariant moves.stretch == stretch and every slot, _ in changes { stretch.has(slot) }
    invariant undo.is_settled() and move_count <= max_moves and changes.size <= 2 * move_count
    invariant moves.targets == planned and file.header == original.header
    invariant every rank, slot in moves.places { slot == planned[rank] or not changes.has(slot) }

    // The file is whole, and with the waiting changes it has each entry where the plan does.
    invariant every found: List<Text> {
      before = original.lines(found)
      pending = with_changes(file.lines(found), changes)
      if file.began_as(found) and survey.describes(before) {
        has_just(file.lines(found), before)
          and is_moved(pending, before, stretch, survey.places, moves.places)
      }
    }

    if move_count == max_moves {
      shuffle(folder, edit file, stretch, changes)
      changes = Map()
      move_count = 0
    }

    add_move(edit changes, file, move)
    move_count += 1
  }

  // Once the waiting moves are made, the new slot is a blank in the right place.
  prove every found: List<Text> {
    every coming: Text {
      before = original.lines(found)
      if file.began_as(found) and survey.is_for(before, coming) {
        contents.has_room_for(with_changes(file.lines(found), changes), before, coming, new_slot)
      }
    }
  } by {
    before = original.lines(found)
    moved = with_changes(file.lines(found), changes)
    contents.moving_keeps_place(
      moved, before, stretch, survey.places, planned, survey.at, new_slot, coming,
    )
  }

  if new_line is some(line) {
    spec moves_only = changes
    changes[new_slot] = line
    prove every found: List<Text> {
      before = original.lines(found)
      if file.began_as(found) and survey.is_for(before, line) {
        is_filed(with_changes(file.lines(found), changes), before, line, new_slot)
      }
    } by {
      moved = with_changes(file.lines(found), moves_only)
      contents.filling_a_blank(moved, original.lines(found), new_slot, line)
      prove with_changes(file.lines(found), changes) == moved.with_item_at(new_slot, line)
    }
  }

  shuffle(folder, edit file, stretch, changes)
  new_slot
}

// What the file will hold once these changes are made.
spec fn with_changes(lines: [Text], changes: Map<Size, Text>) -> [Text] {
  opaque

  claim result.size == lines.size
  claim every slot in 0..lines.size { result[slot] == (changes.get(slot) else lines[slot]) }

  range_list(0, lines.size).map(slot => changes.get(slot) else lines[slot])
}

fn add_move(edit changes: Map<Size, Text>, file: Slots, move: Move) {
  // An entry only moves once, so the file still has it at its old slot.
  proved require not changes.has(move.from)
  claim changes.size <= old changes.size + 2
  claim every slot, _ in changes {
    (old changes).has(slot) or slot == move.from or slot == move.to
  }

  claim every found: List<Text> {
    was = with_changes(file.lines(found), old changes)
    if succeeds and file.began_as(found) and move.to < found.size and move.from < found.size {
      with_changes(file.lines(found), changes)
        == was.with_item_at(move.to, was[move.from]).with_item_at(move.from, "")
    }
  }

  changes[move.to] = file.read(move.from)
  changes[move.from] = ""
}

// Makes the changes from the top of the file down.
fn shuffle(folder: Path, edit file: Slots, stretch: Stretch, changes: Map<Size, Text>) {
  proved require every slot, _ in changes { stretch.has(slot) }
  claim file.header == old file.header
  claim if succeeds { undo.is_settled() }
  claim before undo.shuffle(_, _, recorded, listed, _) {
    recorded == stretch and listed.size == changes.size
  }

  claim every found: List<Text> {
    if succeeds and file.began_as(found) {
      file.lines(found) == with_changes((old file).lines(found), changes)
    }
  }

  claim every found: List<Text> {
    if (old file).remembers_truly(found) { file.remembers_truly(found) }
  }

  undo.shuffle(folder, edit file, stretch, in_order(changes))
}

fn in_order(changes: Map<Size, Text>) -> List<Placed> {
  claim result.size == changes.size
  claim every change in result { changes.get(change.slot) == change.line }
  claim every slot, _ in changes { result.any(change => change.slot == slot) }

  changes.map((slot, line) => Placed { slot, line }).sorted_by(change => change.slot)
}
