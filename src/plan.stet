// The order in which a respreading moves its entries.
//
// Those that go toward the top of the file move first, from the top down, and then the others, from
// the bottom up. So no entry lands on another or jumps over one, and the file is sorted after every
// move. That lets a long respreading be made as many small shuffles.
import ./layout { Stretch }

pub data Move { from: Size, to: Size }

// `places` is where each entry is now. `step` counts the entries that the two passes have visited.
pub type Plan {
  pub readonly stretch: Stretch,
  pub readonly places: List<Size>,
  pub readonly targets: List<Size>,
  step: Int,
}
  claim @places.size == @targets.size and 0 <= @step <= 2 * @places.size
  claim layout.is_arrangement(@places, @stretch) and layout.is_arrangement(@targets, @stretch)
  claim every i in 0..@places.size {
    if i < @step { @places[i] <= @targets[i] }
  }
  claim every i in 0..@places.size {
    if i >= 2 * @places.size - @step { @places[i] == @targets[i] }
  }

pub fn Plan.new(stretch: Stretch, take places: List<Size>, take targets: List<Size>) -> Plan {
  proved require places.size == targets.size
  proved require layout.is_arrangement(places, stretch) and layout.is_arrangement(targets, stretch)
  claim result.stretch == stretch and result.places == old places and result.targets == old targets

  Plan { stretch, places, targets, step: 0 }
}

// Returns the next move, and counts it as made.
pub fn Plan.next_move(edit self) -> Move? {
  claim @stretch == old @stretch and @targets == old @targets

  // The moves only end when every entry is at its target.
  claim if result is none { @places == old @places and @places == @targets }

  // A move takes one entry to its target, and nothing else changes.
  claim if result is some(move) {
    (old @places).has(move.from) and @targets.has(move.to) and every i in 0..@places.size {
      @places[i] == if (old @places)[i] == move.from { move.to } else { (old @places)[i] }
    }
  }

  claim if result is some(move) {
    every i in 0..@places.size {
      if (old @places)[i] == move.from { move.to == @targets[i] and move.from != @targets[i] }
    }
  }

  // No entry is overwritten, and nothing outside the stretch is touched.
  claim if result is some(move) {
    not (old @places).has(move.to) and @stretch.has(move.from) and @stretch.has(move.to)
  }

  count = @places.size
  while @step < 2 * count {
    is_first_pass = @step < count
    rank = if is_first_pass { @step } else { 2 * count - 1 - @step }
    move = Move { from: @places[rank], to: @targets[rank] }
    @step += 1
    if (if is_first_pass { move.to < move.from } else { move.to > move.from }) {
      @places[rank] = move.to
      return move
    }
  }

  none
}
