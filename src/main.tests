// Which command lines are accepted, and how the commands fit together. Each command's own tests are
// in commands/.
import server/scenarios { CommandResult, run_command, write_file }
import ./commands/machine {
  all_files, any_mary, correct_mary, expect_no_change, failure, output, row, with_machine,
  with_sample, withdraw_mary,
}

test "a correction has to name a field to replace" with scenarios {
  with_sample(() => {
    ran = run_command(correct_mary)
    expect ran.exit_code == 2 and ran.stderr.contains("give at least one of --to-date")
  })
}

test "--any-note is refused beside --note, with nothing to correct, and by add" with scenarios {
  (command, why) = each<(Text, Text)>(
    ("withdraw i {any_mary} --note 'page 4'", "not both"),
    ("withdraw i 1851 Brien Ann Ennis --note '' --any-note", "not both"),
    ("correct i {any_mary} --note 'page 4' --to-date 1841", "not both"),
    ("correct i 1851 Brien Ann Ennis --note '' --any-note --to-date 1841", "not both"),
    ("correct i {any_mary}", "give at least one of --to-date"),
    ("add i {any_mary}", "unknown option"),
  )
  with_sample(() => {
    before = all_files()
    ran = run_command(command)
    expect ran.exit_code == 2 and ran.stdout == "" and ran.stderr.contains(why)
    expect all_files() == before
  })
}

test "an option that takes a value is refused if it's given twice" with scenarios {
  (command, option) = each<(Text, Text)>(
    ("create j --from rows --from more", "--from"),
    ("create j --from - --from -", "--from"),
    ("create j --variants variants --variants variants", "--variants"),
    ("create j --width 128 --width=128", "--width"),
    ("add i 1851 Ryan Mary Kilkee --note 'of Pat' --note 'p. 7'", "--note"),
    ("add i --note '' 1851 Ryan Mary Kilkee --note ''", "--note"),
    ("{withdraw_mary} --note 'page 4'", "--note"),
    ("{correct_mary} --note 'page 4' --to-date 1841", "--note"),
    ("{correct_mary} --to-date 1841 --to-date 1842", "--to-date"),
    ("{correct_mary} --to-surname Kane --to-surname Keane", "--to-surname"),
    ("{correct_mary} --to-forename May --to-date 1841 --to-forename May", "--to-forename"),
    ("{correct_mary} --to-parish Cree --to-parish Ennis", "--to-parish"),
    ("correct i {any_mary} --to-note=p5 --to-note=p6", "--to-note"),
    ("find i --forename Mary --forename Ann", "--forename"),
    ("find i Murphy --parish Kilkee --parish Doon", "--parish"),
  )
  with_sample(() => {
    write_file("more", row(0))
    before = all_files()
    ran = run_command(command)
    expect ran.exit_code == 2 and ran.stdout == ""
    expect ran.stderr.contains("{option} was given twice") and all_files() == before
  })
}

test "--any-note has no value to lose, so it may be given twice" with scenarios {
  with_sample(() => {
    expect output("correct i {any_mary} --any-note --to-note p5") == "corrected\n"
    expect output("withdraw i {any_mary} --any-note") == "withdrawn\n"
  })
}

test "one index is taken through creating, adding, searching, withdrawing and checking"
    with scenarios {
  (of_pat, of_tom) = ("1850\tKane\tMary\tDoon\tof Pat\n", "1850\tKane\tMary\tDoon\tof Tom\n")
  added = "1851\tÓ Catháin\tSeán\tSt. Mary's"
  with_machine(() => {
    write_file("v.txt", "Kane, Keane, Ó Catháin\n")
    write_file("rows", "{of_pat}{of_tom}")
    expect output("create clare --variants v.txt --from rows --width 64")
      == "created an index of 2 entries\n"
    expect output("add-rows clare -", "{added}\n{of_pat}")
      == "filed at line 58\nalready filed at line 17\n"
    expect_no_change(
      "add clare 1852 Kane Ann Doon --note {"x".repeat(34)}",
      failure(2, "the entry needs a width of 65 bytes, and the index has 64"),
    )
    expect output("find clare keane --forename sean --parish 'st marys'") == "{added}\t\n"

    expect_no_change(
      "withdraw clare 1850 Kane Mary Doon --any-note",
      failure(2, "more than one entry has that date, surname, forename and parish, so give --note"),
    )
    expect output("withdraw clare 1850 Kane Mary Doon --note 'of Tom'") == "withdrawn\n"
    expect output("check clare") == "sound: 2 entries in 64 slots, 3% full\n"

    write_file("clare/history.txt", "not a change\nwithdraw\t{of_tom}")
    expect run_command("history clare") == CommandResult {
      ..failure(3, "the index is damaged: history.txt line 1 isn't a change"),
      stdout: "withdraw\t{of_tom}",
    }
  })
}
