// Writes a whole index file, for a new index or a growth.
import io
import ./headers { Header }
import ./layout { Stretch }
import ./slots { padded }

// Replaces the whole file in one step. It has an entry at each of `places`, and `line_at` is asked
// for each of those in turn, by its position in `places`. For proofs, it returns the slots' lines.
pub fn save<E>(
  path: Path,
  header: Header,
  places: [Size],
  line_at: fn(Size) -> Text fails E | io.Error,
) -> ProofOnly<List<Text>> {
  proved require layout.is_arrangement(places, Stretch { start: 0, end: header.slot_count })
  claim if succeeds {
    result.size == header.slot_count and is_saved_so_far(result, places)
  }

  claim if succeeds {
    any io.save_with(saved, durable, _) returned _ { saved == path and durable }
  }

  claim before io.save_with(_, durable, _) { durable }

  var lines: ProofOnly<List<Text>> = proof_only([])
  io.save_with(path, add => {
    add(padded(header.line(), header.width))
    lines = add_slots(header, places, line_at, add)
  })

  lines
}

// That `add` gets just the lines that this returns is only tested.
fn add_slots<E>(
  header: Header,
  places: [Size],
  line_at: fn(Size) -> Text fails E | io.Error,
  add: fn([u8]) fails io.Error,
) -> ProofOnly<List<Text>> {
  spec is_in_order = layout.is_arrangement(places, Stretch { start: 0, end: header.slot_count })
  claim if succeeds and is_in_order {
    result.size == header.slot_count and is_saved_so_far(result, places)
  }

  blank = padded("", header.width)
  spec var lines: List<Text> = []
  var rank: Size = 0
  for slot in 0..header.slot_count {
    invariant lines.size == slot and rank <= places.size
    invariant if is_in_order {
      is_saved_so_far(lines, places) and every i, place in places { (place < slot) == (i < rank) }
    }

    if places.get(rank) == slot {
      line = ask_for(rank, line_at)
      add(padded(line, header.width))
      spec lines += [line]
      rank += 1
    } else {
      add(blank)
      spec lines += [""]
    }
  }

  proof_only(lines)
}

// A claim can't name a callback's calls, so they go through here.
fn ask_for<E>(rank: Size, line_at: fn(Size) -> Text fails E | io.Error) -> Text { line_at(rank) }

// Each of `places` that's been reached has the line that was given for it, and the rest are blank.
pub spec fn is_saved_so_far(lines: [Text], places: [Size]) -> Bool {
  (every slot in 0..lines.size { lines[slot] == "" or places.has(slot) })
    and every rank, slot in places {
      slot >= lines.size
        or any ask_for(asked, _) returned line { asked == rank and lines[slot] == line }
    }
}
