// These tests compare two indexes. One is changed by a list that remembers its blanks, and the
// other by commands that start afresh. Other runs work on both in between.
import system { FakeDisk }
import tasks
import ./change { Change }
import ./index { Index }
import ./problems { Refusal }
import ./samples { answer_to, change_of, lay_out, line_of, make_change }

with Fs, Disk, FileInfo, FileControl = FakeDisk.new()

// Makes an index of 200 slots, which begins with the entries from 100 up and is otherwise blank.
fn top_heavy(folder: Path, count: Size) -> Index {
  lay_out(200, slot => slot < count, slot => line_of(100 + slot), folder)
}

fn answer(opened: Index, change: Change, edit memory: Memory) -> Text {
  "{opened.change(:exact(change), edit memory).name}" catch Refusal(refusal) { refusal.message }
}

// Some belong before the entries, some among the last of them, and some among the blanks.
type Number = Int where 0 <= it < 8
const numbers: List<Int> = [1, 2, 236, 237, 238, 300, 301, 302]

type Work = add(Number) | change(Number, Number?) | interrupted_add(Number, u8)
type Hints = kept | deleted | put_back
data Step { work: Work, hints: Hints, from: Number, to: Number?, is_only_vetted: Bool }
type Steps = List<Step> where it.size <= 8

fn drawn(from: Number, to: Number?) -> Change { change_of(numbers[from], to.map(n => numbers[n])) }

fn Work.run(self, opened: Index) {
  match self {
    :add(n) => _ = opened.add(line_of(numbers[n]))
    :change(from, to) => _ = answer_to(opened, :exact(drawn(from, to)))
    :interrupted_add(n, line_count) => {
      Fs.max_file_size = 64 * Int(line_count)
      _ = opened.add(line_of(numbers[n]), max_moves: 1) catch _ {}
      Fs.max_file_size = 1_000_000
    }
  }
}

test "whatever other runs do in between, remembering the blanks changes no answer" (steps: Steps) {
  (listed, plain) = (top_heavy("listed", 138), top_heavy("plain", 138))
  var memory = Memory.new()
  last = change_of(999, none)
  for opened in [listed, plain] {
    _ = opened.add(line_of(999))
    _ = make_change(opened, :exact(last))
  }

  for Step { work, hints, from, to, is_only_vetted } in steps {
    // A refusal ends a list, and its memory. This repeat reads the blanks again.
    expect answer(listed, last, edit memory) == "already_made"
    other_run("listed", work, hints)
    other_run("plain", work, hints)

    change = drawn(from, to)
    if is_only_vetted {
      var fresh = Memory.new()
      expect verdict(listed, change, edit memory) == verdict(plain, change, edit fresh)
    } else {
      expect answer(listed, change, edit memory) == answer_to(plain, :exact(change))
      expect io.read("listed/index.txt") == io.read("plain/index.txt")
    }
  }
}

fn verdict(opened: Index, change: Change, edit memory: Memory) -> Text {
  opened.vet(change, edit memory) catch Refusal(refusal) { return refusal.message }
  "accepted"
}

fn other_run(folder: Path, work: Work, hints: Hints) {
  path = activity.path_in(folder)
  earlier = io.read(path) catch io.Error { reason: :missing, .. } { [] }
  work.run(Index.open(folder))
  match hints {
    :kept => {}
    :deleted => io.remove(path)
    :put_back => io.save(path, earlier)
  }
}

test "a list sees an entry that's been filed again among its blanks, whatever became of the hints" {
  opened = top_heavy("i", 139)
  if each(false, true) { io.remove("i/activity.json") }
  var memory = Memory.new()
  expect answer(opened, change_of(238, none), edit memory) == "made"
  if each(false, true) { io.remove("i/activity.json") }
  _ = tasks.sleep(each(0s, 1m))
  expect answer(opened, change_of(238, none), edit memory) == "already_made"
  other_run("i", :add(4), each(Hints.all))
  expect answer(opened, change_of(238, none), edit memory) == "made"
}

test "a list forgets its blanks when it grows the file" {
  opened = top_heavy("i", 160)
  var memory = Memory.new()
  for expected in ["made", "already_made"] {
    expect answer(opened, change_of(259, none), edit memory) == expected
  }

  expect answer(opened, change_of(150, 1), edit memory) == "made"
  expect Slots.of(io.open("i/index.txt")).header.slot_count == 320
  expect answer(opened, change_of(190, none), edit memory) == "made"
}
