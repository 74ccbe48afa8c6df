// Puts a new line in the file, moving others if it has to.
import io
import ./activity { Activity }
import ./contents { is_filed, is_sorted }
import ./fullness
import ./headers { Header }
import ./layout { Stretch }
import ./locating
import ./respreading { MaxMoves, respread }
import ./room { Survey }
import ./saving
import ./slots { Placed, Slots }
import ./undo

pub type Work = already_filed | used_blank | respread(Stretch) | grew(slot_count: Size)

// Where the line is, and what it took to put it there.
pub data Outcome { slot: Size, work: Work }

// The line is durable when this returns. The file must have been recovered, and can't be used
// afterward, since it may have been replaced.
pub fn insert(folder: Path, edit file: Slots, line: Str, max_moves: MaxMoves) -> Outcome {
  // A sorted file stays sorted. It ends up with this line at the slot that's reported and with
  // every entry that it had, each exactly once, and with nothing else.
  claim every found: List<Text> {
    before = (old file).lines(found)
    if succeeds
        and file.began_as(found)
        and (old file).remembers_truly(found)
        and is_sorted(before)
        and line != "" {
      (result.work is :already_filed) == before.has(line)
        and if result.work is :grew(_) {
          any saving.save(_, _, _, _) returned saved { is_filed(saved, before, line, result.slot) }
        } else {
          is_filed(file.lines(found), before, line, result.slot)
        }
    }
  }

  // No smaller stretch around the line's place had room.
  claim before respread(_, _, survey, _, _) {
    every found: List<Text> {
      before = (old file).lines(found)
      if (old file).began_as(found) and (old file).remembers_truly(found) and is_sorted(before) {
        contents.divides(before, survey.at, line)
          and room.is_smallest_with_room(
            before,
            fullness.candidates(survey.at, old file.header.slot_count),
            survey.stretch,
          )
      }
    }
  }

  // The file is only rewritten if a survey of all of it shows that it would be over 70% full.
  claim before grow(_, _, survey, _) {
    survey.stretch == (old file).all()
      and 10 * (survey.places.size + 1) > 7 * old file.header.slot_count
  }

  // That survey counted just the entries that the file has.
  claim before grow(_, _, survey, _) {
    every found: List<Text> {
      if (old file).began_as(found) {
        survey.places.size == contents.entry_count((old file).lines(found), survey.stretch)
      }
    }
  }

  // A list that remembers blanks relies on this to know that it has to forget them.
  claim before Slots.write(_, _, _) { Activity.save returned _ }

  claim never uses saving.save except [grow]
  claim never uses files except [files.read, Activity.save, undo.shuffle, saving.save]

  // An addition leaves the history alone.
  claim before undo.shuffle(_, _, _, _, row) { row is none }

  claim before undo.save_record(_, record) { record.old_slots.size <= 2 * max_moves + 1 }
  claim if succeeds { undo.is_settled() }

  // The stretch that's reported is the one that was respread.
  claim if succeeds {
    every respread(_, _, survey, _, _) returned _ { result.work == :respread(survey.stretch) }
  }

  // A respreading is never a rewrite in disguise.
  claim before respread(_, _, survey, _, _) {
    8 * survey.stretch.size() < 7 * old file.header.slot_count + 8
  }

  gap = match locating.locate(edit file, line) {
    :filed(slot) => return Outcome { slot, work: :already_filed }
    :absent(blanks) => blanks
  }

  var activity = Activity.load(folder)
  activity.note_addition(line)
  way = room.find(file, gap, edit activity)

  // This comes first, so that nothing is left to fail once the line is filed.
  activity.save(folder)

  match way {
    :blank(slot) => fill_blank(folder, edit file, slot, line)
    :respread(survey) => {
      slot = respread(folder, edit file, survey, line, max_moves)
      Outcome { slot, work: :respread(survey.stretch) }
    }
    :grow(survey) => grow(folder, file, survey, line)
  }
}

fn fill_blank(folder: Path, edit file: Slots, slot: Size, line: Str) -> Outcome {
  claim if succeeds {
    result == Outcome { slot, work: :used_blank } and undo.is_settled()
  }

  claim every found: List<Text> {
    before = (old file).lines(found)
    if succeeds
        and file.began_as(found)
        and contents.belongs_at(before, slot, line)
        and before.get(slot) == "" {
      is_filed(file.lines(found), before, line, slot)
    }
  }

  undo.shuffle(folder, edit file, Stretch { start: slot, end: slot + 1 }, [Placed { slot, line }])
  Outcome { slot, work: :used_blank }
}

// Writes a larger file beside the old one and renames it, which needs no undo record. It has a slot
// for the line that was surveyed for, which holds `new_line` if that's given, and is otherwise
// blank.
pub fn grow(folder: Path, file: Slots, survey: Survey, new_line: Str?) -> Outcome {
  claim every found: List<Text> {
    before = file.lines(found)
    if succeeds
        and new_line is some(line)
        and file.began_as(found)
        and survey.is_for(before, line)
        and survey.stretch == file.all() {
      any saving.save(_, _, _, _) returned saved { is_filed(saved, before, line, result.slot) }
    }
  }

  claim every found: List<Text> {
    before = file.lines(found)
    if succeeds
        and new_line is none
        and file.began_as(found)
        and survey.describes(before)
        and survey.stretch == file.all() {
      any saving.save(_, _, _, _) returned saved {
        contents.has_just(saved, before) and saved.get(result.slot) == ""
      }
    }
  }

  claim if succeeds {
    result.work is :grew(_) and every io.save_with(_, durable, _) returned _ { durable }
  }

  claim before saving.save(path, header, _, _) {
    path == slots.path_in(folder)
      and header == Header { ..file.header, slot_count: header.slot_count }
  }

  slot_count = layout.slot_count_for(survey.count())
  places = layout.spread(Stretch { start: 0, end: slot_count }, survey.is_busy)
  in_new_slot = new_line else ""
  _saved = saving.save(
    slots.path_in(folder),
    Header { ..file.header, slot_count },
    places,
    rank => {
      if rank == survey.new_rank { return in_new_slot }
      file.read(survey.places[if rank < survey.new_rank { rank } else { rank - 1 }])
    },
  )

  prove every found: List<Text> {
    before = file.lines(found)
    if file.began_as(found) and survey.describes(before) {
      every saving.ask_for(rank, _) returned given {
        rank < places.size and given == survey.entries(before, in_new_slot)[rank]
      }
    }
  }

  prove every found: List<Text> {
    before = file.lines(found)
    if file.began_as(found)
        and survey.is_for(before, in_new_slot)
        and survey.stretch == file.all() {
      is_filed(_saved, before, in_new_slot, places[survey.new_rank])
    }
  } by {
    before = file.lines(found)
    room.survey_lists_entries(survey, before, in_new_slot)
    contents.laying_out(_saved, places, survey.entries(before, in_new_slot), before + [in_new_slot])
  }

  prove every found: List<Text> {
    before = file.lines(found)
    if new_line is none
        and file.began_as(found)
        and survey.describes(before)
        and survey.stretch == file.all() {
      contents.has_just(_saved, before) and _saved.get(places[survey.new_rank]) == ""
    }
  } by {
    before = file.lines(found)
    room.survey_lists_old_entries(survey, before)
    contents.laying_out(_saved, places, survey.entries(before, ""), before)
  }

  Outcome { slot: places[survey.new_rank], work: :grew(slot_count) }
}
