// Changes with --any-note, and their repeats.
import server/scenarios {
  CommandResult, check_all_or_nothing, check_concurrent, read_file, write_file,
}
import ./machine {
  any_mary, correct_mary, expect_no_change, failure, hints, john_to_joan, mary, output, rows,
  with_cousins, with_machine, with_sample, withdraw_mary,
}

test "a change with --any-note leaves the files that it would with the note typed out"
    with scenarios {
  (command, options) = each(
    ("withdraw", ""),
    ("correct", "--to-date 1841"),
    ("correct", "--to-surname Keane --to-forename '' --to-parish Cree"),
    ("correct", "--to-note ''"),
    ("correct", "--to-note p5 --to-surname Murphy"),
  )
  with_sample(() => {
    _ = output("create j --variants variants --from rows")
    expect output("{command} i {any_mary} {options}")
      == output("{command} j 1840-01-09 Murphey Mary Doon --note 'page 4' {options}")
    for name in ["index.txt", "history.txt"] {
      expect read_file("i/{name}") == read_file("j/{name}")
    }
  })
}

test "--any-note finds an empty note, one with stray spaces and one that fills its line"
    with scenarios {
  note = each<Text>("", " ", " of Nóra  ", "x".repeat(47))
  with_machine(() => {
    _ = output("create i --from - --width 64", "1850\tA\t\tC\t{note}\n")
    expect output("correct i 1850 A '' C --any-note --to-date 1851") == "corrected\n"
    expect output("find i") == "1851\tA\t\tC\t{note}\n"
  })
}

test "--any-note needs the other four fields whole, and as they're spelled" with scenarios {
  with_sample(() => {
    named = each(
      "1840-01-09 Murphy Mary Doon",
      "1840-01-09 Murphey MARY Doon",
      "1840-01-09 Murphey Mar Doon",
      "1840-01-09 Murphey '' Doon",
      "1840-01-09 Murphey Mary Doo",
      "1840-01-09 Murphey Mary 'Doon\tpage 4'",
      "1840-01 Murphey Mary Doon",
      "1843-05-02 'Ó Murchú' Seán 'St Marys'",
      "1840-13 Murphey Mary Doon",
      "1840-01-09 Murphey Mary '?'",
      "1840-01-09 Zouch Mary Doon",
      "1840-01-09 Murphey {"x".repeat(200)} Doon",
    )
    expect_no_change("withdraw i {named} --any-note", failure(2, "no such entry"))
    expect_no_change("correct i {named} --any-note --to-date never", failure(2, "no such entry"))
  })
}

test "--any-note never chooses between entries that differ only in their notes" with scenarios {
  several = "more than one entry has that date, surname, forename and parish, so give --note"
  note = each("", "page 4 ", "twin")
  with_sample(() => {
    _ = output("add i 1840-01-09 Murphey Mary Doon --note '{note}'")
    expect_no_change("withdraw i {any_mary}", failure(2, several))
    expect_no_change("correct i {any_mary} --to-date 1841", failure(2, several))
    expect_no_change("correct i {any_mary} --to-note 'page 4'", failure(2, several))

    // A parish that only begins the same way is another one.
    _ = output("correct i 1840-01-09 Murphey Mary Doon --note '{note}' --to-parish Doon.")
    expect output("withdraw i {any_mary}") == "withdrawn\n"
    expect output("find i --parish doon") == "1840-01-09\tMurphey\tMary\tDoon.\t{note}\n"
  })
}

test "with --any-note, a result is refused for the usual reasons" with scenarios {
  is_there = "the corrected entry is already in the index"
  (options, why) = each<(Text, Text)>(
    ("--to-forename Mary", is_there),
    ("--to-note 'page 4'", is_there),
    ("--to-date 1841", is_there),
    ("--to-parish '?'", "the parish has no letters"),
    (
      "--to-forename {"x".repeat(88)}",
      "the entry needs a width of 133 bytes, and the index has 128",
    ),
  )
  with_sample(() => {
    _ = output("add i 1841 Murphey Mary Doon --note 'page 4'")
    expect_no_change("correct i {any_mary} {options}", failure(2, why))
  })
}

test "a register is mended without typing its notes" with scenarios {
  with_machine(() => {
    note = "of Pat and Nóra; sp. Tom Kane; p. 7"
    write_file("v.txt", "Murphy, Murphey\nKane, Keane\n")
    write_file(
      "register",
      "1843-05-02\tMurphy\tJohn\tKilkee\t{note}\n1843-05-02\tMurphy\tJohnny\tKilkee\tp. 8\n"
        + "1843-05-02\tMurphey\tJohn\tKilkee\tp. 9\n1850\tKane\tTom\tDoon\tof James; p. 12\n"
        + "1851\tKane\tAnn\tDoon\t\n",
    )
    expect output("create clare --variants v.txt --from register")
      == "created an index of 5 entries\n"
    to_joan = "correct clare 1843-05-02 Murphy John Kilkee --any-note --to-forename Joan"
    to_page = "correct clare 1850 Kane Tom Doon --any-note --to-note 'of James; p. 21'"
    expect output(to_joan) == "corrected\n" and output(to_page) == "corrected\n"
    expect_no_change("withdraw clare 1851 Keane Ann Doon --any-note", failure(2, "no such entry"))
    expect output("withdraw clare 1851 Kane Ann Doon --any-note") == "withdrawn\n"
    for command in [to_joan, to_page] { expect output(command) == "already corrected\n" }
    expect output("history clare").lines() == [
      "correct\t1843-05-02\tMurphy\tJohn\tKilkee\t{note}\t1843-05-02\tMurphy\tJoan\tKilkee\t{note}",
      "correct\t1850\tKane\tTom\tDoon\tof James; p. 12\t1850\tKane\tTom\tDoon\tof James; p. 21",
      "withdraw\t1851\tKane\tAnn\tDoon\t",
    ]
  })
}

test "a change with --any-note can be repeated, whatever is done to other entries" with scenarios {
  (command, done) = each<(Text, Text)>(
    ("withdraw i {any_mary}", "withdrawn\n"),
    ("correct i {any_mary} --to-forename May", "corrected\n"),
    ("correct i {any_mary} --to-note p5", "corrected\n"),
    ("correct i {any_mary} --to-note '' --to-forename Mary", "corrected\n"),
    ("correct i {any_mary} --to-note p5 --to-date 1841", "corrected\n"),
  )
  with_sample(() => {
    expect output(command) == done
    expect_no_change(command, CommandResult { stdout: "already {done}" })

    _ = output("withdraw i 1851 Brien Ann Ennis --any-note")
    _ = output("correct i 1860-11 Murphy John 'St Marys' --to-note p5")
    expect output("add-rows i -", rows(0, 45)).contains("growing")
    expect_no_change(command, CommandResult { stdout: "already {done}" })
    expect_no_change(command.replace("--any-note", "--note 'page 4'"), CommandResult {
      stdout: "already {done}",
    })

    expect output("check i").starts_with("sound")
  })
}

test "with --any-note, only the same change is a repeat" with scenarios {
  with_sample(() => {
    first = "correct i {any_mary} --to-date 1841"
    _ = output(first)
    for other in ["--to-date 1842", "--to-date 1841 --to-note p5", "--to-forename Mary"] {
      expect_no_change("correct i {any_mary} {other}", failure(2, "no such entry"))
    }

    expect_no_change("withdraw i {any_mary}", failure(2, "no such entry"))

    // What has become of the result doesn't matter, but a later change of the old entry does.
    _ = output("withdraw i 1841 Murphey Mary Doon --any-note")
    expect output(first) == "already corrected\n"
    _ = output("add-rows i -", mary)
    _ = output(withdraw_mary)
    expect_no_change(first, failure(2, "no such entry"))
  })
}

const other_note =
  "that change was made before, to an entry with a different note, so give --note to make it again"

test "a note that has been changed again is only changed back with --note" with scenarios {
  with_sample(() => {
    for note in ["p5", "p6"] {
      expect output("correct i {any_mary} --to-note {note}") == "corrected\n"
    }

    expect_no_change("correct i {any_mary} --to-note p5", failure(2, other_note))
    expect output("correct i 1840-01-09 Murphey Mary Doon --note p6 --to-note p5") == "corrected\n"
    expect output("find i --parish doon") == mary.replace("page 4", "p5")
    expect output("withdraw i {any_mary}") == "withdrawn\n"
    expect output("correct i {any_mary} --to-note p5") == "already corrected\n"
    expect output("history i").count("\n") == 4
  })
}

test "a repeat with --any-note leaves a namesake alone, whom --note can still change"
    with scenarios {
  (command, done, left) = each<(Text, Text, Text)>(
    (john_to_joan, "corrected\n", "1850\tKane\tJoan\tDoon\tof Pat\n"),
    ("withdraw clare 1850 Kane John Doon --any-note", "withdrawn\n", ""),
  )
  with_cousins(() => {
    expect output(command) == done
    expect output("correct clare 1850 Kane Jon Doon --any-note --to-forename John") == "corrected\n"
    expect_no_change(command, failure(2, other_note))
    expect output("find clare") == "{left}1850\tKane\tJohn\tDoon\tof Tom\n"
    expect output(command.replace("--any-note", "--note 'of Tom'")) == done
    expect output(command) == "already {done}"
  })
}

test "with --any-note, a change is made again to an entry with the same note" with scenarios {
  with_cousins(() => {
    _ = output(john_to_joan)
    _ = output("add clare 1850 Kane John Doon --note 'of Pat'")
    expect_no_change(john_to_joan, failure(2, "the corrected entry is already in the index"))
    _ = output("withdraw clare 1850 Kane Joan Doon --any-note")
    expect output(john_to_joan) == "corrected\n"
  })
}

test "a namesake is only protected from the same change, and other refusals come first"
    with scenarios {
  with_cousins(() => {
    _ = output(john_to_joan)
    _ = output("add-rows clare -", "1850\tKane\tJohn\tDoon\tp5\n1850\tKane\tJoan\tDoon\tp5\n")
    expect_no_change(john_to_joan, failure(2, "the corrected entry is already in the index"))
    expect output("correct clare 1850 Kane John Doon --any-note --to-forename Seán")
      == "corrected\n"
  })
}

test "whatever fails, a change with --any-note happens whole or not at all" with scenarios {
  set_time_limit(120s)
  with_sample(() => {
    command = "correct i {any_mary} --to-note p5"
    check_all_or_nothing(command, reads: ["history i", "find i", "check i"], ignored_files: hints)
  })
}

test "a change with --any-note and another command act as if one ran after the other"
    with scenarios {
  set_time_limit(120s)
  command = "correct i {any_mary} --to-forename May"
  other = each<Text>(
    command,
    "withdraw i {any_mary}",
    "{correct_mary} --to-note p5",
    "add i 1840-01-09 Murphey Mary Doon --note twin",
  )
  with_sample(() => check_concurrent(command, other, reads: ["find i", "history i"]))
}
