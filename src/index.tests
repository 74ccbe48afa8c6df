// These tests compare an index with a plain sorted list, by reading its file as text.
import file_details
import random
import system { FakeDisk }
import ./samples { entries, file_slots, line_of, new_index, numbered }
import ./skipping

with Fs, Disk, FileInfo, FileControl = FakeDisk.new()

// Adds each number, and checks the rules after each. Returns the outcomes. A `hint` replaces
// activity.json before each addition.
fn add_and_check(numbers: [Int], max_moves: MaxMoves, hint: Str? = none) -> List<Outcome> {
  index = new_index()
  expect Activity.load("i").entry_count == 0
  var model = List<Text>(), outcomes = List<Outcome>(), before = file_slots()
  for n in numbers {
    line = index.filing.line(numbered(n))
    if hint is some(text) { io.save("i/activity.json", text) }
    outcome = index.add(line, max_moves)
    expect (outcome.work is :already_filed) == model.has(line)
    model.push_unique(line)
    model.sort()

    after = file_slots()
    expect entries(after) == model and after[outcome.slot].starts_with(line)
    match outcome.work {
      :already_filed => expect after == before
      :used_blank => expect_same_outside(before, after, outcome.slot, outcome.slot + 1)
      :respread(stretch) => expect_same_outside(before, after, stretch.start, stretch.end)
      :grew(_) => expect 10 * model.size > 7 * before.size and after.size == 2 * model.size
    }

    if hint is none {
      expect 10 * model.size <= 7 * after.size and Activity.load("i").entry_count == model.size
    }

    before = after
    outcomes.push(outcome)
  }

  outcomes
}

fn expect_same_outside(before: [Text], after: [Text], start: Size, end: Size) {
  expect end - start < before.size
  expect after[..start] == before[..start] and after[end..] == before[end..]
}

type Order = rising | falling | inward | scattered

fn numbers_in(order: Order, count: Size) -> List<Int> {
  var rng = random.new(1)
  List.filled_by(count, i => match order {
    :rising => i
    :falling => 9999 - i
    :inward => if i % 2 == 0 { i } else { 9999 - i }
    :scattered => rng.below(1000)
  })
}

test "the file matches a sorted list as it's respread and grows" {
  outcomes = add_and_check(numbers_in(each(Order.all), 200), each(3, respreading.moves_per_shuffle))
  expect outcomes.any(outcome => outcome.work is :respread(_))
  expect outcomes.any(outcome => outcome.work is :grew(_))
}

test "a wrong or damaged hint breaks no rule" {
  hint = each(`{"entry_count":0}`, `{"entry_count":72057594037927936}`, `{"entry_count":999}`, "\0")
  outcomes = add_and_check(numbers_in(:rising, 80), 3, hint)
  expect outcomes.any(outcome => outcome.work is :grew(_))
}

// Adds a run of entries at one spot in a larger index, and returns how many slots were respread.
fn slots_respread(folder: Path, remembers: Bool) -> Int {
  lines = List.filled_by(2000, n => line_of(500 * n))
  _ = create(folder, 64, "", lines)
  index = Index.open(folder)
  var total = 0
  for n in 1..400 {
    if not remembers { Activity { entry_count: 2000 + n }.save(folder) }
    outcome = index.add(index.filing.line(numbered(500_000 + n)))
    if outcome.work is :respread(stretch) { total += stretch.size() }
  }

  total
}

test "remembering a busy spot saves respreading" {
  set_time_limit(120s)
  favored = slots_respread("favored", remembers: true)
  forgetful = slots_respread("forgetful", remembers: false)
  expect favored < forgetful
}

test "a respreading of many shuffles can lose power in any of them" {
  set_time_limit(120s)
  _ = create("i", 64, "", List.filled_by(30, n => line_of(n)))
  index = Index.open("i")
  for n in 30..33 { _ = index.add(index.filing.line(numbered(n))) }
  before = file_slots()
  line = index.filing.line(numbered(33))

  changes_before_cut = each(0..=90)
  Disk.power_loss_after = changes_before_cut
  var outcome: Outcome? = none
  _ = { outcome = index.add(line, max_moves: 2) } catch _ {}
  if changes_before_cut == 90 {
    expect outcome?.work == :respread(Stretch { start: 48, end: 64 })
  }

  Disk.restart(each(0..6))

  index.reading(_ => {})
  after = file_slots()
  expect after[..48] == before[..48]
  expect entries(after) == entries(before) + [line]
    or (outcome is none and entries(after) == entries(before))
}

type FewMoves = Int where 1 <= it <= 8

test "the file matches a sorted list, in any order" (numbers: List<u8>, max_moves: FewMoves) {
  _ = add_and_check(numbers.map(n => Int(n)), max_moves)
}

test "an index that was replaced by a different one isn't added to" {
  index = new_index()
  io.remove_tree("i")
  (width, variants) = each((65, ""), (64, "Kane, Keane"))
  _ = create("i", width, variants, [])
  before = io.read("i/index.txt")
  expect index.add(index.filing.line(numbered(1))) fails io.Error { reason: :changed, .. }
  expect io.read("i/index.txt") == before
}

test "an index still opens if its variants would be refused today" {
  _ = create("i", 64, "Kane{each("\t", "; ", " # ")}Keane, Kean", [])
  expect Index.open("i").filing.variants.key("Kean") == "KANEKEANE"
}

test "a search with nothing to repair needs no permission to write" {
  index = new_index()
  _ = index.add(index.filing.line(numbered(1)))
  file_details.chmod("i/index.txt", 0x124)
  expect index.add(index.filing.line(numbered(2))) fails io.Error { reason: :denied, .. }
  expect index.reading((edit file) => skipping.first_entry(edit file, file.all())) is not none
}
