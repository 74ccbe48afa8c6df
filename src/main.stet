// The command line.
import cli
import io
import system
import tasks
import ./audit
import ./changing { Effect }
import ./contents
import ./entry { Entry }
import ./filing { Filing }
import ./headers { Width }
import ./history
import ./history_audit
import ./index { Index }
import ./insertion { Outcome }
import ./logs
import ./memory { Memory }
import ./names { Variants }
import ./problems { Damage, Refusal }
import ./proofreading { Listed }
import ./request { Instruction, NewFields, Request }
import ./rows { refusal_at }
import ./saving
import ./search
import ./skipping
import ./slots { line_number }
import ./undo

// Nothing is written in place except under an undo record, and nothing else replaces the file.
claim never uses io.File.write_at except [undo.shuffle, undo.recover]
claim never uses history.append except [undo.shuffle]
claim never uses history.rewind except [undo.recover]
claim never uses logs.Log.append except [history.append]
claim never uses logs.Log.rewind except [history.rewind]
claim never uses saving.save except [index.create, insertion.insert, changing.make]

claim never uses files except [
  files.read,
  io.lock,
  io.open_to_write,
  index.create,
  insertion.insert,
  changing.make,
  undo.recover,
]

// An undo record is small, with two slots for each of at most 256 moves and one for the new line.
claim before undo.save_record(_, record) { record.old_slots.size <= 2 * 256 + 1 }

// Blanks are only remembered as they're read, or taken on trust at the start of a turn.
claim never uses slots.Slots.remember except [skipping.first_entry]
claim never uses slots.Slots.assume except [Memory.recall]

// No command looks at a slot until it has taken the lock, and has then either seen that there's no
// undo record or finished recovery. That the lock is kept until it's done is only tested.
claim before slots.Slots.read_bytes(_, _, _) inside Index.reading, Index.writing {
  io.lock returned _
    and after io.lock returned _ { undo.is_pending returned false or undo.recover returned _ }
}

// The same goes for finding where the history ends, so no row is read that may yet be taken back.
// Only `ends_if_short` asks for a pending mark, to see whether the history has lost rows before it.
claim before logs.Log.size(_) inside Index.reading, Index.writing, Index.ends_if_short {
  io.lock returned _ and after io.lock returned _ {
    undo.is_pending returned false or undo.recover returned _ or undo.pending_mark returned some(_)
  }
}

claim never uses undo.pending_mark except [Index.ends_if_short]

claim before io.open_to_write(_, _, _) inside Index.writing { io.lock(shared: false) returned _ }

// Each acknowledgment reports the latest addition, which has succeeded, and so is on the disk.
claim before acknowledge(outcome) {
  last Index.add returned added and added == outcome and Index.add never failed
}

// The same goes for a change.
claim before acknowledge_change(instruction, effect) {
  last Index.change(_, instruction, _, _) returned made
    and made == effect
    and Index.change never failed
}

// Keeps a surname index of baptisms, as a sorted text file in the folder INDEX.
type Command =
  | create(index: cli.File, Create)  // make an index
  | add(index: cli.File, Baptism)    // file one baptism
  // file each row of a file, or of - for standard input
  | add_rows(index: cli.File, rows: cli.FileOrDash)
  | withdraw(index: cli.File, Withdraw)  // take out one baptism, spelled exactly as it's filed
  | correct(index: cli.File, Correct)    // replace some of one baptism's fields
  // make each change in a list, from a file or from - for standard input
  | change_rows(index: cli.File, rows: cli.FileOrDash)
  | history(index: cli.File)     // print every change that has been made, oldest first
  | find(index: cli.File, Find)  // print the baptisms that match, or all of them
  | check(index: cli.File)       // verify every line, and say how full the file is

data Create {
  variants: cli.File?,    // groups of spellings, one to a line, with commas between
  from: cli.FileOrDash?,  // rows to start with
  width: Width = 128,     // bytes in each line
}

data Baptism {
  date: Text,  // YYYY, YYYY-MM or YYYY-MM-DD
  surname: Text,
  forename: Text,
  parish: Text,
  note: Text = "",  // such as the parents, or the register's page
}

data Withdraw {
  date: Text,  // YYYY, YYYY-MM or YYYY-MM-DD
  surname: Text,
  forename: Text,
  parish: Text,
  note: Text?,     // such as the parents, or the register's page
  any_note: Bool,  // whatever its note is, if only one entry has the other four fields
} where note is none or not any_note, "give --note or --any-note, but not both"

data Correct {
  date: Text,  // as it's filed, like the other three
  surname: Text,
  forename: Text,
  parish: Text,
  note: Text?,     // as it's filed
  any_note: Bool,  // whatever its note is, if only one entry has the other four fields
  to_date: Text?,
  to_surname: Text?,
  to_forename: Text?,
  to_parish: Text?,
  to_note: Text?,
}
  where note is none or not any_note, "give --note or --any-note, but not both",
    (to_date else to_surname else to_forename else to_parish else to_note) is not none,
    "give at least one of --to-date, --to-surname, --to-forename, --to-parish and --to-note"

data Find {
  surname: Text?,  // in any of its spellings
  forename: Text?,
  parish: Text?,
}

Command is cli.Cli
Create is cli.Cli

Baptism is cli.Cli {
  date as "DATE", surname as "SURNAME", forename as "FORENAME", parish as "PARISH"
}

Withdraw is cli.Cli {
  date as "DATE", surname as "SURNAME", forename as "FORENAME", parish as "PARISH"
}

Correct is cli.Cli {
  date as "DATE", surname as "SURNAME", forename as "FORENAME", parish as "PARISH"
}

Find is cli.Cli { surname as "SURNAME" }

fn Baptism.entry(self) -> Entry {
  Baptism { date, surname, forename, parish, note } = self
  Entry { date, surname, forename, parish, note }
}

fn Withdraw.instruction(self) -> Instruction {
  Withdraw { date, surname, forename, parish, .. } = self
  request = Request { date, surname, forename, parish }
  if @any_note { :any_note(request) } else { :exact(request.change(@note else "")) }
}

fn Correct.instruction(self) -> Instruction {
  Correct { date, surname, forename, parish, .. } = self
  new_fields = NewFields {
    date: @to_date,
    surname: @to_surname,
    forename: @to_forename,
    parish: @to_parish,
    note: @to_note,
  }

  request = Request { date, surname, forename, parish, new_fields }
  if @any_note { :any_note(request) } else { :exact(request.change(@note else "")) }
}

fn create(folder: Path, options: Create) {
  claim before io.write_stdout(_) { index.create returned _ }

  // The entries and the repeats that are reported add up to the rows that were read.
  claim before io.write_stdout(printed) {
    every Filing.read_lines(_, _) returned read {
      different = contents.without_repeats(read).size
      printed == creation_report(different, repeat_count: read.size - different).bytes
    }
  }

  var variants_text = ""
  if options.variants is some(file) { variants_text = names.supplied_text(io.read(file.path())) }
  filing = Filing { variants: Variants.parse(variants_text), width: options.width }
  var lines = List<Text>()
  if options.from is some(rows) { lines = filing.read_lines(rows.path()) }
  row_count = lines.size
  entry_count = index.create(folder, options.width, variants_text, lines)
  io.write_stdout(creation_report(entry_count, repeat_count: row_count - entry_count))
}

fn creation_report(entry_count: Size, repeat_count: Size) -> Text {
  created = "created an index of {entry_count.with_noun("entry", "entries")}"
  if repeat_count == 0 { return "{created}\n" }
  "{created}, merging {repeat_count.with_noun("repeated row")}\n"
}

fn add(folder: Path, options: Baptism) {
  claim never uses Stdout except [acknowledge]

  opened = Index.open(folder)
  acknowledge(opened.add(opened.filing.line(options.entry())))
}

// Each row is filed and acknowledged in a turn of its own, so that others can work in between.
fn add_rows(folder: Path, rows: Path?) {
  claim never uses Stdout except [acknowledge]

  opened = Index.open(folder)
  for line in opened.filing.read_lines(rows) { acknowledge(opened.add(line)) }
}

fn acknowledge(outcome: Outcome) {
  filed = "filed at line {line_number(outcome.slot)}"
  io.write_stdout(match outcome.work {
    :already_filed => "already {filed}\n"
    :used_blank => "{filed}\n"
    :respread(stretch) => {
      "{filed}, respreading lines {line_number(stretch.start)} to {line_number(stretch.end - 1)}\n"
    }
    :grew(slot_count) => "{filed}, growing the file to {slot_count} slots\n"
  })
}

fn change_one(folder: Path, instruction: Instruction) {
  claim never uses Stdout except [acknowledge_change]

  // Unlike a list, it takes no blank on trust.
  claim before Index.change(_, _, memory, _) {
    every lines: List<Text> { memory.is_true_of(lines) }
  }

  var memory = Memory.new()
  acknowledge_change(instruction, Index.open(folder).change(instruction, edit memory))
}

// A run that's waiting for the lock tries it about once a millisecond, and would seldom hit the
// moment between two turns. So a list pauses now and then, for long enough to let one in.
const work_between_pauses = 25ms
const pause = 2ms

// As with additions, each row has a turn of its own.
fn change_rows(folder: Path, list: Path?) {
  claim never uses Stdout except [acknowledge_change]

  // Nothing is changed until the whole list has been accepted.
  claim before changing.make(_, _, _, _, _) { proofreading.read_list returned _ }

  opened = Index.open(folder)
  listed = proofreading.read_list(opened, list)
  var paused_at = Clock.monotonic(), memory = Memory.new()
  for Listed { row_number, change } in take listed {
    if Clock.monotonic() - paused_at >= work_between_pauses {
      _ = tasks.sleep(pause)
      paused_at = Clock.monotonic()
    }

    instruction = Instruction.exact(change)
    effect = opened.change(instruction, edit memory) catch Refusal(refusal) {
      fail refusal_at(
        row_number,
        "{refusal.message}, after another run's work. Earlier rows are done",
      )
    }

    acknowledge_change(instruction, effect)
  }
}

fn acknowledge_change(instruction: Instruction, effect: Effect) {
  done = if instruction.is_withdrawal() { "withdrawn" } else { "corrected" }
  io.write_stdout(match effect {
    :made => "{done}\n"
    :already_made => "already {done}\n"
  })
}

fn print_history(folder: Path) {
  opened = Index.open(folder)
  io.with_stdout(print => opened.read_history(change => print("{change.row()}\n")))
}

fn find(folder: Path, options: Find) {
  opened = Index.open(folder)
  Find { surname, forename, parish } = options
  query = search.Query { surname, forename, parish }
  io.with_stdout(print => search.find(opened, query, found: found => print("{found.row()}\n")))
}

fn check(folder: Path) {
  opened = Index.open(folder)
  (count, slot_count) = opened.reading(file => {
    history_audit.check(folder)
    (audit.count_entries(file, opened.filing), file.header.slot_count)
  })

  entries = count.with_noun("entry", "entries")
  io.write_stdout("sound: {entries} in {slot_count} slots, {100 * count / slot_count}% full\n")
}

fn run(command: Command) {
  match command {
    :create(folder, options) => create(folder.path(), options)
    :add(folder, options) => add(folder.path(), options)
    :add_rows(folder, rows) => add_rows(folder.path(), rows.path())
    :withdraw(folder, options) => change_one(folder.path(), options.instruction())
    :correct(folder, options) => change_one(folder.path(), options.instruction())
    :change_rows(folder, rows) => change_rows(folder.path(), rows.path())
    :history(folder) => print_history(folder.path())
    :find(folder, options) => find(folder.path(), options)
    :check(folder) => check(folder.path())
  }
}

fn report(exit_code: u8, message: Str) -> u8 {
  io.report(exit_code, "baptisms: {system.unquoted_line(message)}")
}

fn main() -> u8 {
  command = cli.read<Command>("baptisms", reject_repeats: true) catch e { return cli.report(e) }
  run(command) catch failure {
    return match failure {
      io.Error(error) => report(1, error.unquoted())
      Refusal(refusal) => report(2, refusal.message)
      Damage(damage) => report(3, "the index is damaged: {damage.message}")
    }
  }

  0
}
