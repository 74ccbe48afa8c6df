// Long runs of slots that are known to be blank, so that a search needn't read through them again.
import ./layout { Stretch }

// A shorter run is quick to read, and there would be too many to keep.
const min_run_slots = 32

pub type Blanks { runs: List<Stretch> = [] }
  claim every j in 0..@runs.size {
    every i in 0..j { @runs[i].end < @runs[j].start }
  }

pub fn Blanks.new() -> Blanks { Blanks {} }

pub fn Blanks.is_empty(self) -> Bool { @runs.is_empty() }

pub spec fn Blanks.has(self, slot: Int) -> Bool {
  any run in @runs { run.has(slot) }
}

// Every slot that these runs have is blank.
pub spec fn Blanks.are_true_of(self, lines: [Text]) -> Bool {
  every slot in 0..lines.size {
    if @has(slot) { lines[slot] == "" }
  }
}

// Returns the run that has this slot, or else the next one.
pub fn Blanks.run_from(self, slot: Size) -> Stretch? {
  claim if result is some(run) {
    slot < run.end and every known in run.start..run.end { @has(known) }
  }

  @runs.get(@runs.partition_point(run => run.end <= slot))
}

// Joins the stretch to any runs that it touches.
pub fn Blanks.add(edit self, stretch: Stretch) {
  claim every slot: Int {
    if @has(slot) { (old self).has(slot) or stretch.has(slot) }
  }

  first = @runs.partition_point(run => run.end < stretch.start)
  end = @runs.partition_point(run => run.start <= stretch.end)
  if first == end {
    if stretch.size() >= min_run_slots { @runs.insert(first, stretch) }
    return
  }

  @runs[first] = Stretch {
    start: min(@runs[first].start, stretch.start),
    end: max(@runs[end - 1].end, stretch.end),
  }

  @runs.remove_range(first + 1, end)
}

// Splits the run that has this slot, if one does.
pub fn Blanks.remove(edit self, slot: Size) {
  claim every known: Int {
    if @has(known) { (old self).has(known) and known != slot }
  }

  at = @runs.partition_point(run => run.end <= slot)
  if @runs.get(at)?.has(slot) != true { return }
  run = @runs.remove(at)
  @add(Stretch { start: run.start, end: slot })
  @add(Stretch { start: slot + 1, end: run.end })
}
