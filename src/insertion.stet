// Puts a new line in the file, moving others if it has to.
import io
import ./activity { Activity }
import ./contents { has_just, is_filed, is_moved, is_sorted }
import ./fullness
import ./layout { Stretch }
import ./plan { Move, Plan }
import ./room { Survey }
import ./slots { Header, Placed, Slots }
import ./undo

// A move changes two slots, so this keeps every undo record small, however wide the stretch.
pub const moves_per_shuffle = 256
pub type MaxMoves = Int where 1 <= it <= moves_per_shuffle

pub type Work = already_filed | used_blank | respread(Stretch) | grew(slot_count: Size)

// Where the line is, and what it took to put it there.
pub data Outcome { slot: Size, work: Work }

// The line is durable when this returns. The file must have been recovered, and can't be used
// afterward, since it may have been replaced.
pub fn insert(folder: Path, edit file: Slots, line: Str, max_moves: MaxMoves) -> Outcome {
  // A sorted file stays sorted. It ends up with this line at the slot that's reported and with
  // every entry that it had, each exactly once, and with nothing else.
  claim every found: List<Text> {
    before = (old file).lines(found)
    if succeeds and file.began_as(found) and is_sorted(before) and line != "" {
      (result.work is :already_filed) == before.has(line)
        and if result.work is :grew(_) {
          any slots.save(_, _, _, _) returned saved { is_filed(saved, before, line, result.slot) }
        } else {
          is_filed(file.lines(found), before, line, result.slot)
        }
    }
  }

  // No smaller stretch around the line's place had room.
  claim before respread(_, _, survey, _, _) {
    every found: List<Text> {
      before = (old file).lines(found)
      if (old file).began_as(found) and is_sorted(before) {
        contents.divides(before, survey.at, line)
          and room.is_smallest_with_room(
            before,
            fullness.candidates(survey.at, old file.header.slot_count),
            survey.stretch,
          )
      }
    }
  }

  // The file is only rewritten if a survey of all of it shows that it would be over 70% full.
  claim before grow(_, _, survey, _) {
    survey.stretch == (old file).all()
      and 10 * (survey.places.size + 1) > 7 * old file.header.slot_count
  }

  // That survey counted just the entries that the file has.
  claim before grow(_, _, survey, _) {
    every found: List<Text> {
      if (old file).began_as(found) {
        survey.places.size == contents.entry_count((old file).lines(found), survey.stretch)
      }
    }
  }

  claim never uses slots.save except [grow]
  claim never uses files except [files.read, Activity.save, undo.shuffle, slots.save]

  claim before undo.save_record(_, record) { record.old_slots.size <= 2 * max_moves + 1 }
  claim if succeeds { undo.is_settled() }

  // A respreading is never a rewrite in disguise.
  claim before respread(_, _, survey, _, _) {
    8 * survey.stretch.size() < 7 * old file.header.slot_count + 8
  }

  at = file.boundary(line)
  next = file.first_entry(Stretch { start: at, end: file.all().end })
  if next is some(same) and same.line == line {
    return Outcome { slot: same.slot, work: :already_filed }
  }

  var activity = Activity.load(folder)
  activity.note_addition(line)
  gap = Stretch { start: at, end: next?.slot else file.all().end }
  prove every found: List<Text> {
    before = file.lines(found)
    if file.began_as(found) and is_sorted(before) and line != "" {
      contents.belongs_at(before, at, line) and contents.is_blank_in(before, gap.start, gap.end)
    }
  }

  way = room.find(file, gap, edit activity)

  // This comes first, so that nothing is left to fail once the line is filed.
  activity.save(folder)

  match way {
    :blank(slot) => fill_blank(folder, edit file, slot, line)
    :respread(survey) => respread(folder, edit file, survey, line, max_moves)
    :grow(survey) => grow(folder, file, survey, line)
  }
}

fn fill_blank(folder: Path, edit file: Slots, slot: Size, line: Str) -> Outcome {
  claim if succeeds {
    result == Outcome { slot, work: :used_blank } and undo.is_settled()
  }

  claim every found: List<Text> {
    before = (old file).lines(found)
    if succeeds
        and file.began_as(found)
        and contents.belongs_at(before, slot, line)
        and before.get(slot) == "" {
      is_filed(file.lines(found), before, line, slot)
    }
  }

  undo.shuffle(folder, edit file, Stretch { start: slot, end: slot + 1 }, [Placed { slot, line }])
  Outcome { slot, work: :used_blank }
}

// The new line goes in with the last shuffle. If an earlier one is interrupted, the stretch is left
// partly respread, which is as good a file as any.
fn respread(
  folder: Path,
  edit file: Slots,
  survey: Survey,
  line: Str,
  max_moves: MaxMoves,
) -> Outcome {
  // Every byte that's written is in the stretch that's recorded and reported.
  claim before io.File.write_at(_, at, bytes) {
    (old file).is_within(survey.stretch, at, bytes.size)
  }

  claim before undo.shuffle(_, _, recorded, _) { recorded == survey.stretch }
  claim before undo.shuffle(_, _, _, changes) { changes.size <= 2 * max_moves + 1 }
  claim before undo.save_record(_, record) { record.old_slots.size <= 2 * max_moves + 1 }
  claim file.header == old file.header
  claim if succeeds { result.work == :respread(survey.stretch) }
  claim never uses files except [files.read, undo.shuffle]
  claim if succeeds { undo.is_settled() }

  // It ends with the entries that it began with and the new one, each once and in order.
  claim every found: List<Text> {
    before = (old file).lines(found)
    if succeeds and file.began_as(found) and survey.is_for(before, line) {
      is_filed(file.lines(found), before, line, result.slot)
    }
  }

  // As each shuffle starts, the file is sorted and has the entries that it began with. That's the
  // file that recovery puts back if the shuffle is interrupted.
  claim before shuffle(_, now, _, _) {
    every found: List<Text> {
      before = (old file).lines(found)
      if now.began_as(found) and survey.is_for(before, line) { has_just(now.lines(found), before) }
    }
  }

  spec original = file
  stretch = survey.stretch
  (new_slot, targets) = survey.spread_over(stretch)
  spec planned = targets
  var moves = Plan.new(stretch, survey.places, targets)
  spec var places = survey.places
  var changes = Map<Size, Text>(), move_count = 0
  while moves.next_move() is some(move) {
    invariant moves.stretch == stretch and every slot, _ in changes { stretch.has(slot) }
    invariant undo.is_settled() and move_count <= max_moves and changes.size <= 2 * move_count
    invariant moves.targets == planned and moves.places == places and file.header == original.header
    invariant every rank, slot in moves.places {
      slot == moves.targets[rank] or not changes.has(slot)
    }

    invariant every found: List<Text> {
      before = original.lines(found)
      if file.began_as(found) and survey.is_for(before, line) {
        has_just(file.lines(found), before)
          and is_moved(
            with_changes(file.lines(found), changes),
            before,
            stretch,
            survey.places,
            moves.places,
          )
      }
    }

    if move_count == max_moves {
      shuffle(folder, edit file, stretch, changes)
      changes = Map()
      move_count = 0
      prove every found: List<Text> {
        before = original.lines(found)
        if file.began_as(found) and survey.is_for(before, line) {
          has_just(file.lines(found), before)
        }
      } by {
        contents.moving_keeps_entries(
          file.lines(found),
          original.lines(found),
          stretch,
          survey.places,
          places,
        )
      }
    }

    spec earlier = changes
    add_move(edit changes, file, move)
    move_count += 1
    prove every found: List<Text> {
      before = original.lines(found)
      if file.began_as(found) and survey.is_for(before, line) {
        is_moved(
          with_changes(file.lines(found), changes),
          before,
          stretch,
          survey.places,
          moves.places,
        )
      }
    } by {
      contents.one_more_move(
        with_changes(file.lines(found), earlier),
        original.lines(found),
        stretch,
        survey.places,
        places,
        moves.places,
        move.from,
        move.to,
      )
    }

    spec places = moves.places
  }

  prove every found: List<Text> {
    before = original.lines(found)
    if file.began_as(found) and survey.is_for(before, line) {
      is_filed(
        with_changes(file.lines(found), changes).with_item_at(new_slot, line),
        before,
        line,
        new_slot,
      )
    }
  } by {
    before = original.lines(found)
    moved = with_changes(file.lines(found), changes)
    contents.moving_keeps_place(
      moved, before, stretch, survey.places, planned, survey.at, new_slot, line,
    )
    contents.filling_a_blank(moved, before, new_slot, line)
  }

  spec moved_only = changes
  changes[new_slot] = line
  prove every found: List<Text> {
    if file.began_as(found) and new_slot < found.size {
      with_changes(file.lines(found), changes)
        == with_changes(file.lines(found), moved_only).with_item_at(new_slot, line)
    }
  }

  shuffle(folder, edit file, stretch, changes)
  Outcome { slot: new_slot, work: :respread(stretch) }
}

spec fn with_changes(lines: [Text], changes: Map<Size, Text>) -> [Text] {
  opaque

  claim result.size == lines.size
  claim every slot in 0..lines.size { result[slot] == (changes.get(slot) else lines[slot]) }

  range_list(0, lines.size).map(slot => changes.get(slot) else lines[slot])
}

fn add_move(edit changes: Map<Size, Text>, file: Slots, move: Move) {
  // An entry only moves once, so the file still has it at its old slot.
  proved require not changes.has(move.from)
  claim changes.size <= old changes.size + 2
  claim every slot, _ in changes {
    (old changes).has(slot) or slot == move.from or slot == move.to
  }

  claim every found: List<Text> {
    was = with_changes(file.lines(found), old changes)
    if succeeds and file.began_as(found) and move.to < found.size and move.from < found.size {
      with_changes(file.lines(found), changes)
        == was.with_item_at(move.to, was[move.from]).with_item_at(move.from, "")
    }
  }

  changes[move.to] = file.read(move.from)
  changes[move.from] = ""
}

// Makes the changes from the top of the file down.
fn shuffle(folder: Path, edit file: Slots, stretch: Stretch, changes: Map<Size, Text>) {
  proved require every slot, _ in changes { stretch.has(slot) }
  claim file.header == old file.header
  claim if succeeds { undo.is_settled() }
  claim before undo.shuffle(_, _, recorded, listed) {
    recorded == stretch and listed.size == changes.size
  }

  claim every found: List<Text> {
    if succeeds and file.began_as(found) {
      file.lines(found) == with_changes((old file).lines(found), changes)
    }
  }

  undo.shuffle(folder, edit file, stretch, in_order(changes))
}

fn in_order(changes: Map<Size, Text>) -> List<Placed> {
  claim result.size == changes.size
  claim every change in result { changes.get(change.slot) == change.line }
  claim every slot, _ in changes { result.any(change => change.slot == slot) }

  changes.map((slot, line) => Placed { slot, line }).sorted_by(change => change.slot)
}

// Writes a larger file beside the old one and renames it, which needs no undo record.
fn grow(folder: Path, file: Slots, survey: Survey, line: Str) -> Outcome {
  claim every found: List<Text> {
    before = file.lines(found)
    if succeeds
        and file.began_as(found)
        and survey.is_for(before, line)
        and survey.stretch == file.all() {
      any slots.save(_, _, _, _) returned saved { is_filed(saved, before, line, result.slot) }
    }
  }

  claim if succeeds { result.work is :grew(_) }
  claim before slots.save(path, header, _, _) {
    path == slots.path_in(folder)
      and header == Header { ..file.header, slot_count: header.slot_count }
  }

  slot_count = layout.slot_count_for(survey.count())
  places = layout.spread(Stretch { start: 0, end: slot_count }, survey.is_busy)
  _saved = slots.save(slots.path_in(folder), Header { ..file.header, slot_count }, places, rank => {
    if rank == survey.new_rank { return line }
    file.read(survey.places[if rank < survey.new_rank { rank } else { rank - 1 }])
  })

  prove every found: List<Text> {
    before = file.lines(found)
    if file.began_as(found) and survey.is_for(before, line) {
      every slots.ask_for(rank, _) returned given {
        rank < places.size and given == survey.entries(before, line)[rank]
      }
    }
  }

  prove every found: List<Text> {
    before = file.lines(found)
    if file.began_as(found) and survey.is_for(before, line) and survey.stretch == file.all() {
      is_filed(_saved, before, line, places[survey.new_rank])
    }
  } by {
    before = file.lines(found)
    room.survey_lists_entries(survey, before, line)
    contents.laying_out(_saved, places, survey.entries(before, line), before + [line])
  }

  Outcome { slot: places[survey.new_rank], work: :grew(slot_count) }
}
