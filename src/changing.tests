// These tests compare an index with a plain list of entries and a plain list of changes.
import io
import random
import system { FakeDisk }
import ./index { Index }
import ./samples {
  answer_to, bytes_read_by, change_of, entries, file_slots, history_of, lay_out, line_of,
  make_change, numbered, tenfold,
}

with Fs, Disk, FileInfo, FileControl = FakeDisk.new()

// The lines that adding this entry may write. The addition is then taken back.
fn reach_of_addition(opened: Index, n: Int) -> Stretch {
  (file, hints) = (io.read("i/index.txt"), io.read("i/activity.json"))
  outcome = opened.add(line_of(n))
  io.save("i/index.txt", file)
  io.save("i/activity.json", hints)
  match outcome.work {
    :already_filed | :used_blank => Stretch { start: outcome.slot, end: outcome.slot + 1 }
    :respread(stretch) => stretch
    :grew(slot_count) => Stretch { start: 0, end: slot_count }
  }
}

type Model { numbers: List<Int>, changes: List<Change> = [] }

// The old entry is judged first. If it's absent, only its latest change can be repeated. If it's
// there, the result must be new.
fn Model.answer(self, from: Int, to: Int?) -> Str {
  if not @numbers.has(from) {
    latest = @changes.last_where(change => change.entry == numbered(from))
    return if latest == change_of(from, to) { "already_made" } else { "no such entry" }
  }

  if to is some(n) and @numbers.has(n) {
    "the corrected entry is already in the index"
  } else {
    "made"
  }
}

// Tries a change on both the index and the model, and checks the rules. Returns the answer.
fn Model.try_change(edit self, opened: Index, from: Int, to: Int?, max_moves: MaxMoves) -> Text {
  before = file_slots()
  var reach = Stretch { start: 0, end: 0 }
  if to is some(n) { reach = reach_of_addition(opened, n) }
  answer = answer_to(opened, :exact(change_of(from, to)), max_moves)
  expect answer == @answer(from, to)
  after = file_slots()
  if answer == "made" {
    @numbers.retain(n => n != from)
    if to is some(n) { @numbers.push(n) }
    @changes.push(change_of(from, to))
  } else {
    expect after == before
  }

  expect after.size == before.size and entries(after) == @numbers.sorted().map(n => line_of(n))
  for slot, line in before {
    expect after[slot] == line or line == line_of(from) or reach.has(slot)
  }

  expect history_of(opened) == @changes and Activity.load("i").entry_count == @numbers.size
  answer
}

type Number = Int where 0 <= it < 12
type Step = add(Number) | withdraw(Number) | correct(Number, Number)
type Steps = List<Step> where it.size <= 40

test "any additions and changes agree with the model" (steps: Steps) {
  opened = lay_out(64, _ => false, tenfold)
  var model = Model { numbers: [] }
  for step in steps {
    match step {
      :add(n) => {
        expect (opened.add(line_of(n)).work is :already_filed) == model.numbers.has(n)
        model.numbers.push_unique(n)
      }
      :withdraw(n) => _ = model.try_change(opened, n, none, 256)
      :correct(from, to) => _ = model.try_change(opened, from, to, 256)
    }
  }
}

test "corrections that crowd into one spot of a file at its limit agree with the model" {
  set_time_limit(120s)
  (spot, max_moves) = each((0, 256), (455, 3), (2000, 256))
  opened = lay_out(100, slot => slot % 10 < 7, tenfold)
  var model = Model { numbers: List.filled_by(100, slot => 10 * slot).filter(n => n % 100 < 70) }
  var rng = random.new(1)
  for _ in 0..150 {
    from = model.numbers[rng.below(model.numbers.size)]
    _ = model.try_change(opened, from, spot + rng.below(100), max_moves)
  }

  expect model.changes.size > 50
}

test "a correction that still sorts in its place changes only its own line" {
  opened = lay_out(64, slot => slot < 40, tenfold)
  before = file_slots()
  to = each(191, 209)
  _ = make_change(opened, :exact(change_of(200, to)))
  expect file_slots() == before[..20] + [line_of(to)] + before[21..]
}

test "the old entry isn't counted, when only that lets the widest stretch take the new reading" {
  opened = lay_out(80, slot => 12 <= slot < 68, tenfold)
  var model = Model { numbers: List.filled_by(56, i => 120 + 10 * i) }
  expect model.try_change(opened, 120, 395, 256) == "made"
  expect file_slots()[..5] == ["", "", "", "", ""]
}

test "a file that a stale count has let fill up grows, so that it can still be corrected" {
  opened = lay_out(64, _ => true, tenfold)
  Activity { entry_count: 1 }.save("i")
  before = entries(file_slots())
  expect make_change(opened, :exact(change_of(0, 9999))) == :made
  expect entries(file_slots()) == before[1..] + [line_of(9999)]
    and history_of(opened) == [change_of(0, 9999)]
  expect Activity.load("i").entry_count == 64
}

test "a correction can lose power in any of the shuffles that make room, or in a growth" {
  set_time_limit(120s)
  used = each(10, 64)
  opened = lay_out(64, slot => slot < used, tenfold)
  (before, change) = (entries(file_slots()), change_of(20, 55))

  changes_before_cut = each(0..=90)
  Disk.power_loss_after = changes_before_cut
  var is_acknowledged = true
  _ = make_change(opened, :exact(change), max_moves: 2) catch _ { is_acknowledged = false }
  if changes_before_cut == 90 { expect is_acknowledged }  // So no point was left out.

  Disk.restart(each(0..4))
  is_made = history_of(opened) == [change]
  expect is_made
    or (not is_acknowledged and history_of(opened).is_empty() and entries(file_slots()) == before)
  expect make_change(opened, :exact(change)) == if is_made { :already_made } else { :made }
  expect entries(file_slots()) == before[..2] + before[3..6] + [line_of(55)] + before[6..]
  expect history_of(opened) == [change]
}

test "a change that fills the disk is undone by a search, with the disk still full" {
  opened = lay_out(64, slot => slot < 10, tenfold)
  (before, change) = (entries(file_slots()), change_of(20, 55))
  free_bytes = 20 * each(0..=100)
  Fs.free_bytes = free_bytes
  var is_acknowledged = true
  _ = make_change(opened, :exact(change)) catch _ { is_acknowledged = false }
  if free_bytes == 2000 { expect is_acknowledged }

  Fs.free_bytes = 0
  expect history_of(opened).size == if is_acknowledged { 1 } else { 0 }
  expect (entries(file_slots()) == before) == not is_acknowledged
}

test "a change, a repeat and a refusal read little of the entries and the history" {
  set_time_limit(120s)
  opened = lay_out(4000, slot => slot % 10 < 7, tenfold)
  for n in 0..2000 {
    earlier = change_of(50_000 + n, 60_000 + n)
    history.append("i", history.prepare("i", NewRow { change: earlier }), earlier)
  }

  // There's no count to go by, and none is needed.
  io.remove("i/activity.json")
  for change in [
    change_of(10, 20_015),
    change_of(20, none),
    change_of(10, 20_015),
    change_of(5, 6),
  ] {
    size = bytes_read_by(() => { _ = answer_to(opened, :exact(change)) })

    expect size < history.size("i") / 3
  }
}
