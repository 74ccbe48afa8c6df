// These tests run the real main on a simulated machine.
import server/scenarios {
  CommandResult, check_all_or_nothing, check_concurrent, read_file, run_command, write_file,
}
import ./commands/machine {
  all_files, ann, any_mary, correct_mary, expect_no_change, failure, hints, index_text, john,
  john_to_joan, mary, output, row, rows, sean, with_cousins, with_machine, with_sample,
  withdraw_mary, withdrawal,
}

test "a correction has to name a field to replace" with scenarios {
  with_sample(() => {
    ran = run_command(correct_mary)
    expect ran.exit_code == 2 and ran.stderr.contains("give at least one of --to-date")
  })
}

test "a history that isn't rows of changes is damage" with scenarios {
  with_sample(() => {
    write_file("i/history.txt", "The parish was founded in 1831.")
    expect run_command("history i")
      == failure(3, "the index is damaged: history.txt line 1 isn't a change")
    expect run_command(withdraw_mary)
      == failure(3, "the index is damaged: history.txt ends in mid-line")
    expect output("find i") == "{mary}{sean}{john}{ann}"
  })
}

test "a change with --any-note leaves the files that it would with the note typed out"
    with scenarios {
  (command, options) = each(
    ("withdraw", ""),
    ("correct", "--to-date 1841"),
    ("correct", "--to-surname Keane --to-forename '' --to-parish Cree"),
    ("correct", "--to-note ''"),
    ("correct", "--to-note p5 --to-surname Murphy"),
  )
  with_sample(() => {
    _ = output("create j --variants variants --from rows")
    expect output("{command} i {any_mary} {options}")
      == output("{command} j 1840-01-09 Murphey Mary Doon --note 'page 4' {options}")
    for name in ["index.txt", "history.txt"] {
      expect read_file("i/{name}") == read_file("j/{name}")
    }
  })
}

test "--any-note finds an empty note, one with stray spaces and one that fills its line"
    with scenarios {
  note = each<Text>("", " ", " of Nóra  ", "x".repeat(47))
  with_machine(() => {
    _ = output("create i --from - --width 64", "1850\tA\t\tC\t{note}\n")
    expect output("correct i 1850 A '' C --any-note --to-date 1851") == "corrected\n"
    expect output("find i") == "1851\tA\t\tC\t{note}\n"
  })
}

test "--any-note needs the other four fields whole, and as they're spelled" with scenarios {
  with_sample(() => {
    named = each(
      "1840-01-09 Murphy Mary Doon",
      "1840-01-09 Murphey MARY Doon",
      "1840-01-09 Murphey Mar Doon",
      "1840-01-09 Murphey '' Doon",
      "1840-01-09 Murphey Mary Doo",
      "1840-01-09 Murphey Mary 'Doon\tpage 4'",
      "1840-01 Murphey Mary Doon",
      "1843-05-02 'Ó Murchú' Seán 'St Marys'",
      "1840-13 Murphey Mary Doon",
      "1840-01-09 Murphey Mary '?'",
      "1840-01-09 Zouch Mary Doon",
      "1840-01-09 Murphey {"x".repeat(200)} Doon",
    )
    expect_no_change("withdraw i {named} --any-note", failure(2, "no such entry"))
    expect_no_change("correct i {named} --any-note --to-date never", failure(2, "no such entry"))
  })
}

test "--any-note never chooses between entries that differ only in their notes" with scenarios {
  several = "more than one entry has that date, surname, forename and parish, so give --note"
  note = each("", "page 4 ", "twin")
  with_sample(() => {
    _ = output("add i 1840-01-09 Murphey Mary Doon --note '{note}'")
    expect_no_change("withdraw i {any_mary}", failure(2, several))
    expect_no_change("correct i {any_mary} --to-date 1841", failure(2, several))
    expect_no_change("correct i {any_mary} --to-note 'page 4'", failure(2, several))

    // A parish that only begins the same way is another one.
    _ = output("correct i 1840-01-09 Murphey Mary Doon --note '{note}' --to-parish Doon.")
    expect output("withdraw i {any_mary}") == "withdrawn\n"
    expect output("find i --parish doon") == "1840-01-09\tMurphey\tMary\tDoon.\t{note}\n"
  })
}

test "with --any-note, a result is refused for the usual reasons" with scenarios {
  is_there = "the corrected entry is already in the index"
  (options, why) = each<(Text, Text)>(
    ("--to-forename Mary", is_there),
    ("--to-note 'page 4'", is_there),
    ("--to-date 1841", is_there),
    ("--to-parish '?'", "the parish has no letters"),
    (
      "--to-forename {"x".repeat(88)}",
      "the entry needs a width of 133 bytes, and the index has 128",
    ),
  )
  with_sample(() => {
    _ = output("add i 1841 Murphey Mary Doon --note 'page 4'")
    expect_no_change("correct i {any_mary} {options}", failure(2, why))
  })
}

test "--any-note is refused beside --note, with nothing to correct, and by add" with scenarios {
  (command, why) = each<(Text, Text)>(
    ("withdraw i {any_mary} --note 'page 4'", "not both"),
    ("withdraw i 1851 Brien Ann Ennis --note '' --any-note", "not both"),
    ("correct i {any_mary} --note 'page 4' --to-date 1841", "not both"),
    ("correct i 1851 Brien Ann Ennis --note '' --any-note --to-date 1841", "not both"),
    ("correct i {any_mary}", "give at least one of --to-date"),
    ("add i {any_mary}", "unknown option"),
  )
  with_sample(() => {
    before = all_files()
    ran = run_command(command)
    expect ran.exit_code == 2 and ran.stdout == "" and ran.stderr.contains(why)
    expect all_files() == before
  })
}

test "a change with --any-note can be repeated, whatever is done to other entries" with scenarios {
  (command, done) = each<(Text, Text)>(
    ("withdraw i {any_mary}", "withdrawn\n"),
    ("correct i {any_mary} --to-forename May", "corrected\n"),
    ("correct i {any_mary} --to-note p5", "corrected\n"),
    ("correct i {any_mary} --to-note '' --to-forename Mary", "corrected\n"),
    ("correct i {any_mary} --to-note p5 --to-date 1841", "corrected\n"),
  )
  with_sample(() => {
    expect output(command) == done
    expect_no_change(command, CommandResult { stdout: "already {done}" })

    _ = output("withdraw i 1851 Brien Ann Ennis --any-note")
    _ = output("correct i 1860-11 Murphy John 'St Marys' --to-note p5")
    expect output("add-rows i -", rows(0, 45)).contains("growing")
    expect_no_change(command, CommandResult { stdout: "already {done}" })
    expect_no_change(command.replace("--any-note", "--note 'page 4'"), CommandResult {
      stdout: "already {done}",
    })

    expect output("check i").starts_with("sound")
  })
}

test "with --any-note, only the same change is a repeat" with scenarios {
  with_sample(() => {
    first = "correct i {any_mary} --to-date 1841"
    _ = output(first)
    for other in ["--to-date 1842", "--to-date 1841 --to-note p5", "--to-forename Mary"] {
      expect_no_change("correct i {any_mary} {other}", failure(2, "no such entry"))
    }

    expect_no_change("withdraw i {any_mary}", failure(2, "no such entry"))

    // What has become of the result doesn't matter, but a later change of the old entry does.
    _ = output("withdraw i 1841 Murphey Mary Doon --any-note")
    expect output(first) == "already corrected\n"
    _ = output("add-rows i -", mary)
    _ = output(withdraw_mary)
    expect_no_change(first, failure(2, "no such entry"))
  })
}

test "a note that has been changed again is only changed back with --note" with scenarios {
  with_sample(() => {
    for note in ["p5", "p6"] {
      expect output("correct i {any_mary} --to-note {note}") == "corrected\n"
    }

    expect_no_change("correct i {any_mary} --to-note p5", failure(2, other_note))
    expect output("correct i 1840-01-09 Murphey Mary Doon --note p6 --to-note p5") == "corrected\n"
    expect output("find i --parish doon") == mary.replace("page 4", "p5")
    expect output("withdraw i {any_mary}") == "withdrawn\n"
    expect output("correct i {any_mary} --to-note p5") == "already corrected\n"
    expect output("history i").count("\n") == 4
  })
}

test "a register is mended without typing its notes" with scenarios {
  with_machine(() => {
    note = "of Pat and Nóra; sp. Tom Kane; p. 7"
    write_file("v.txt", "Murphy, Murphey\nKane, Keane\n")
    write_file(
      "register",
      "1843-05-02\tMurphy\tJohn\tKilkee\t{note}\n1843-05-02\tMurphy\tJohnny\tKilkee\tp. 8\n"
        + "1843-05-02\tMurphey\tJohn\tKilkee\tp. 9\n1850\tKane\tTom\tDoon\tof James; p. 12\n"
        + "1851\tKane\tAnn\tDoon\t\n",
    )
    expect output("create clare --variants v.txt --from register")
      == "created an index of 5 entries\n"
    to_joan = "correct clare 1843-05-02 Murphy John Kilkee --any-note --to-forename Joan"
    to_page = "correct clare 1850 Kane Tom Doon --any-note --to-note 'of James; p. 21'"
    expect output(to_joan) == "corrected\n" and output(to_page) == "corrected\n"
    expect_no_change("withdraw clare 1851 Keane Ann Doon --any-note", failure(2, "no such entry"))
    expect output("withdraw clare 1851 Kane Ann Doon --any-note") == "withdrawn\n"
    for command in [to_joan, to_page] { expect output(command) == "already corrected\n" }
    expect output("history clare").lines() == [
      "correct\t1843-05-02\tMurphy\tJohn\tKilkee\t{note}\t1843-05-02\tMurphy\tJoan\tKilkee\t{note}",
      "correct\t1850\tKane\tTom\tDoon\tof James; p. 12\t1850\tKane\tTom\tDoon\tof James; p. 21",
      "withdraw\t1851\tKane\tAnn\tDoon\t",
    ]
  })
}

test "whatever fails, a change with --any-note happens whole or not at all" with scenarios {
  set_time_limit(120s)
  with_sample(() => {
    command = "correct i {any_mary} --to-note p5"
    check_all_or_nothing(command, reads: ["history i", "find i", "check i"], ignored_files: hints)
  })
}

test "a change with --any-note and another command act as if one ran after the other"
    with scenarios {
  set_time_limit(120s)
  command = "correct i {any_mary} --to-forename May"
  other = each<Text>(
    command,
    "withdraw i {any_mary}",
    "{correct_mary} --to-note p5",
    "add i 1840-01-09 Murphey Mary Doon --note twin",
  )
  with_sample(() => check_concurrent(command, other, reads: ["find i", "history i"]))
}

test "an option that takes a value is refused if it's given twice" with scenarios {
  (command, option) = each<(Text, Text)>(
    ("create j --from rows --from more", "--from"),
    ("create j --from - --from -", "--from"),
    ("create j --variants variants --variants variants", "--variants"),
    ("create j --width 128 --width=128", "--width"),
    ("add i 1851 Ryan Mary Kilkee --note 'of Pat' --note 'p. 7'", "--note"),
    ("add i --note '' 1851 Ryan Mary Kilkee --note ''", "--note"),
    ("{withdraw_mary} --note 'page 4'", "--note"),
    ("{correct_mary} --note 'page 4' --to-date 1841", "--note"),
    ("{correct_mary} --to-date 1841 --to-date 1842", "--to-date"),
    ("{correct_mary} --to-surname Kane --to-surname Keane", "--to-surname"),
    ("{correct_mary} --to-forename May --to-date 1841 --to-forename May", "--to-forename"),
    ("{correct_mary} --to-parish Cree --to-parish Ennis", "--to-parish"),
    ("correct i {any_mary} --to-note=p5 --to-note=p6", "--to-note"),
    ("find i --forename Mary --forename Ann", "--forename"),
    ("find i Murphy --parish Kilkee --parish Doon", "--parish"),
  )
  with_sample(() => {
    write_file("more", row(0))
    before = all_files()
    ran = run_command(command)
    expect ran.exit_code == 2 and ran.stdout == ""
    expect ran.stderr.contains("{option} was given twice") and all_files() == before
  })
}

test "--any-note has no value to lose, so it may be given twice" with scenarios {
  with_sample(() => {
    expect output("correct i {any_mary} --any-note --to-note p5") == "corrected\n"
    expect output("withdraw i {any_mary} --any-note") == "withdrawn\n"
  })
}

const other_note =
  "that change was made before, to an entry with a different note, so give --note to make it again"

test "a repeat with --any-note leaves a namesake alone, whom --note can still change"
    with scenarios {
  (command, done, left) = each<(Text, Text, Text)>(
    (john_to_joan, "corrected\n", "1850\tKane\tJoan\tDoon\tof Pat\n"),
    ("withdraw clare 1850 Kane John Doon --any-note", "withdrawn\n", ""),
  )
  with_cousins(() => {
    expect output(command) == done
    expect output("correct clare 1850 Kane Jon Doon --any-note --to-forename John") == "corrected\n"
    expect_no_change(command, failure(2, other_note))
    expect output("find clare") == "{left}1850\tKane\tJohn\tDoon\tof Tom\n"
    expect output(command.replace("--any-note", "--note 'of Tom'")) == done
    expect output(command) == "already {done}"
  })
}

test "with --any-note, a change is made again to an entry with the same note" with scenarios {
  with_cousins(() => {
    _ = output(john_to_joan)
    _ = output("add clare 1850 Kane John Doon --note 'of Pat'")
    expect_no_change(john_to_joan, failure(2, "the corrected entry is already in the index"))
    _ = output("withdraw clare 1850 Kane Joan Doon --any-note")
    expect output(john_to_joan) == "corrected\n"
  })
}

test "a namesake is only protected from the same change, and other refusals come first"
    with scenarios {
  with_cousins(() => {
    _ = output(john_to_joan)
    _ = output("add-rows clare -", "1850\tKane\tJohn\tDoon\tp5\n1850\tKane\tJoan\tDoon\tp5\n")
    expect_no_change(john_to_joan, failure(2, "the corrected entry is already in the index"))
    expect output("correct clare 1850 Kane John Doon --any-note --to-forename Seán")
      == "corrected\n"
  })
}

test "a history that's deleted or cut at a line's end prints what's left, and is damage"
    with scenarios {
  first = "correct\t1850\tKane\tJohn\tDoon\tof Pat\t1850\tKane\tJoan\tDoon\tof Pat\n"
  with_cousins(() => {
    _ = output(john_to_joan)
    _ = output("correct clare 1850 Kane Jon Doon --any-note --to-forename John")
    var left = each<Text>(first, "")
    write_file("clare/history.txt", left)
    if left == "" and each(false, true) { scenarios.remove_file("clare/history.txt") }
    if each(false, true) {
      _ = output("withdraw clare 1850 Kane John Doon --note 'of Tom'")
      left.add("withdraw\t1850\tKane\tJohn\tDoon\tof Tom\n")
    }

    ran = run_command("history clare")
    expect ran.exit_code == 3 and ran.stdout == left
    expect ran.stderr.starts_with("baptisms: the index is damaged: history.txt ")
  })
}

// What has become of one of the history's rows.
type Fate = kept | lost | zeroed
type Fates = List<Fate> where it.size <= 4

// The rows are for just two entries, so that a lost one may have a twin that's left.
test "whichever rows the history loses, it prints the others and says if any is missing" (
  fates: Fates,
  ends_in_mid_line: Bool,
  is_interrupted: Bool,
) with scenarios {
  with_machine(() => {
    _ = output("create i")
    var saved = "", left = ""
    for i, fate in fates {
      _ = output("add-rows i -", row(i % 2))
      _ = output("change-rows i -", withdrawal(i % 2))
      if fate is :kept { left.add(withdrawal(i % 2)) }
      saved.add(match fate {
        :kept => withdrawal(i % 2)
        :lost => ""
        :zeroed => "\0\0\0\n"
      })
    }

    if ends_in_mid_line and fates.last() == :lost { saved.add(withdrawal(0).trim_suffix("\n")) }
    if is_interrupted { interrupt_a_withdrawal() }
    is_whole = fates.all(fate => fate is :kept)
    if not is_whole { write_file("i/history.txt", saved) }

    ran = run_command("history i")
    expect ran.stdout == left and ran.exit_code == if is_whole { 0 } else { 3 }
    expect ran.stderr.contains("the index is damaged") == not is_whole
    expect run_command("check i").exit_code == ran.exit_code
  })
}

// Kills a withdrawal once its row is in the history and the lookup, with its undo record left.
fn interrupt_a_withdrawal() {
  _ = output("add-rows i -", row(9))
  scenarios.set_disk_fault(:slow(3ms))
  run = scenarios.start_command("withdraw i 1809 Kane Tom Doon")
  while index_text().contains("1809") { scenarios.wait(1ms) }
  run.signal(:kill)
  _ = run.wait_for_exit(1s)
  expect read_file("i/undo.json") is not none
}

test "a history that has all its rows is printed, whatever the lookup has lost" with scenarios {
  with_sample(() => {
    _ = output(withdraw_mary)
    lookup =
      all_files().keys().first_where(path => path.contains("lookup/")) else panic("it's there")
    match each<Text?>(none, "", "withdraw\t18", "junk\n") {
      some(text) => write_file(lookup, text)
      none => scenarios.remove_file(lookup)
    }

    expect output("history i") == "withdraw\t{mary}"
  })
}
