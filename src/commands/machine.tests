// The tests in this folder run the real main on a simulated machine. This is what they share.
import server/scenarios { CommandResult, read_file, run_command, write_file }
import ../main

pub const variants = "Murphy, Murphey, Ó Murchú\nO'Brien, Brien, Ó Briain\n"

// A power cut may empty this file. index.tests shows that no rule depends on it.
pub const hints: List<Text> = ["i/activity.json"]

pub const ann = "1851\tBrien\tAnn\tEnnis\t\n"
pub const mary = "1840-01-09\tMurphey\tMary\tDoon\tpage 4\n"
pub const sean = "1843-05-02\tÓ Murchú\tSeán\tSt. Mary's\t\n"
pub const john = "1860-11\tMurphy\tJohn\tSt Marys\t\n"

pub fn with_machine(scene: fn()) {
  rows = "{john}{mary}\n{ann}{sean}{mary}"
  scenarios.run(main.main, autostart: false, files: [("variants", variants), ("rows", rows)], scene)
}

// Runs a command that has to succeed, and returns what it prints.
pub fn output(arguments: Str, input: Str = "") -> Text {
  ran = run_command(arguments, input: input)
  expect ran.stderr == "" and ran.exit_code == 0
  ran.stdout
}

pub fn failure(exit_code: Int, message: Str) -> CommandResult {
  CommandResult { exit_code, stderr: "baptisms: {message}\n" }
}

// The index "i" has Ann, Mary, Seán and John.
pub fn with_sample(scene: fn()) {
  with_machine(() => {
    expect output("create i --variants variants --from rows")
      == "created an index of 4 entries, merging 1 repeated row\n"
    scene()
  })
}

pub fn index_text() -> Text { read_file("i/index.txt") else panic("there's an index") }

// Every file on the machine, to show that a command changed none.
pub fn all_files() -> Map<Text, List<u8>> {
  var files = Map<Text, List<u8>>()
  scenarios.main_host().edit_disk(disk => { files = disk.files })
  files
}

pub fn expect_no_change(command: Str, expected: CommandResult, input: Str = "") {
  before = all_files()
  expect run_command(command, input: input) == expected
  expect all_files() == before
}

pub fn cut_off(row_number: Int) -> CommandResult {
  failure(2, "row {row_number}: it has no line break, so the input may have been cut off")
}

pub fn row(n: Int) -> Text { "{1800 + n}\tKane\tTom\tDoon\t\n" }

pub fn rows(start: Int, end: Int) -> Text {
  List.filled_by(end - start, i => row(start + i)).join("")
}

pub fn withdrawal(n: Int) -> Text { "withdraw\t{row(n)}" }

pub fn correction(from: Int, to: Int) -> Text {
  "correct\t{row(from).replace("\n", "\t")}{row(to)}"
}

// Each way to make room, with an index in which the next Kane takes it: one that's created with
// some rows and then has others added.
pub table Situation | created: Int | added: Int | acknowledgment: Str {
  blank             | 4            | 0          | "filed at line 62\n"
  crowded           | 30           | 1          | "filed at line 64, respreading lines 50 to 65\n"
  full              | 32           | 12         | "filed at line 90, growing the file to 90 slots\n"
}

pub const next_kane = "add i 1900 Kane Tom Doon"

// The lines are wide, so that a stretch spans several of the disk's blocks.
pub fn with_situation(situation: Situation, scene: fn()) {
  with_machine(() => {
    _ = output("create i --width 600 --from -", rows(0, situation.created))
    _ = output("add-rows i -", rows(situation.created, situation.created + situation.added))
    scene()
  })
}

pub const withdraw_mary = "withdraw i 1840-01-09 Murphey Mary Doon --note 'page 4'"

pub const correct_mary = "correct i 1840-01-09 Murphey Mary Doon --note 'page 4'"

pub const any_mary = "1840-01-09 Murphey Mary Doon --any-note"

pub const john_to_joan = "correct clare 1850 Kane John Doon --any-note --to-forename Joan"

// The index "clare" has Pat's John and Tom's Jon.
pub fn with_cousins(scene: fn()) {
  with_machine(() => {
    write_file("a", "1850\tKane\tJohn\tDoon\tof Pat\n1850\tKane\tJon\tDoon\tof Tom\n")
    expect output("create clare --from a") == "created an index of 2 entries\n"
    scene()
  })
}
