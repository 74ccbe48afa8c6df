// Printing the history, whole or damaged.
import server/scenarios { read_file, run_command, write_file }
import ./machine {
  all_files, ann, failure, index_text, john, john_to_joan, mary, output, row, sean, with_cousins,
  with_machine, with_sample, withdraw_mary, withdrawal,
}

test "a history that isn't rows of changes is damage" with scenarios {
  with_sample(() => {
    write_file("i/history.txt", "The parish was founded in 1831.")
    expect run_command("history i")
      == failure(3, "the index is damaged: history.txt line 1 isn't a change")
    expect run_command(withdraw_mary)
      == failure(3, "the index is damaged: history.txt ends in mid-line")
    expect output("find i") == "{mary}{sean}{john}{ann}"
  })
}

test "a history that's deleted or cut at a line's end prints what's left, and is damage"
    with scenarios {
  first = "correct\t1850\tKane\tJohn\tDoon\tof Pat\t1850\tKane\tJoan\tDoon\tof Pat\n"
  with_cousins(() => {
    _ = output(john_to_joan)
    _ = output("correct clare 1850 Kane Jon Doon --any-note --to-forename John")
    var left = each<Text>(first, "")
    write_file("clare/history.txt", left)
    if left == "" and each(false, true) { scenarios.remove_file("clare/history.txt") }
    if each(false, true) {
      _ = output("withdraw clare 1850 Kane John Doon --note 'of Tom'")
      left.add("withdraw\t1850\tKane\tJohn\tDoon\tof Tom\n")
    }

    ran = run_command("history clare")
    expect ran.exit_code == 3 and ran.stdout == left
    expect ran.stderr.starts_with("baptisms: the index is damaged: history.txt ")
  })
}

// What has become of one of the history's rows.
type Fate = kept | lost | zeroed
type Fates = List<Fate> where it.size <= 4

// The rows are for just two entries, so that a lost one may have a twin that's left.
test "whichever rows the history loses, it prints the others and says if any is missing" (
  fates: Fates,
  ends_in_mid_line: Bool,
  is_interrupted: Bool,
) with scenarios {
  with_machine(() => {
    _ = output("create i")
    var saved = "", left = ""
    for i, fate in fates {
      _ = output("add-rows i -", row(i % 2))
      _ = output("change-rows i -", withdrawal(i % 2))
      if fate is :kept { left.add(withdrawal(i % 2)) }
      saved.add(match fate {
        :kept => withdrawal(i % 2)
        :lost => ""
        :zeroed => "\0\0\0\n"
      })
    }

    if ends_in_mid_line and fates.last() == :lost { saved.add(withdrawal(0).trim_suffix("\n")) }
    if is_interrupted { interrupt_a_withdrawal() }
    is_whole = fates.all(fate => fate is :kept)
    if not is_whole { write_file("i/history.txt", saved) }

    ran = run_command("history i")
    expect ran.stdout == left and ran.exit_code == if is_whole { 0 } else { 3 }
    expect ran.stderr.contains("the index is damaged") == not is_whole
    expect run_command("check i").exit_code == ran.exit_code
  })
}

// Kills a withdrawal once its row is in the history and the lookup, with its undo record left.
fn interrupt_a_withdrawal() {
  _ = output("add-rows i -", row(9))
  scenarios.set_disk_fault(:slow(3ms))
  run = scenarios.start_command("withdraw i 1809 Kane Tom Doon")
  while index_text().contains("1809") { scenarios.wait(1ms) }
  run.signal(:kill)
  _ = run.wait_for_exit(1s)
  expect read_file("i/undo.json") is not none
}

test "a history that has all its rows is printed, whatever the lookup has lost" with scenarios {
  with_sample(() => {
    _ = output(withdraw_mary)
    lookup =
      all_files().keys().first_where(path => path.contains("lookup/")) else panic("it's there")
    match each<Text?>(none, "", "withdraw\t18", "junk\n") {
      some(text) => write_file(lookup, text)
      none => scenarios.remove_file(lookup)
    }

    expect output("history i") == "withdraw\t{mary}"
  })
}
