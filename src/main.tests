// Which command lines are accepted. The tests of what each command does are in commands/.
import server/scenarios { run_command, write_file }
import ./commands/machine {
  all_files, any_mary, correct_mary, output, row, with_sample, withdraw_mary,
}

test "a correction has to name a field to replace" with scenarios {
  with_sample(() => {
    ran = run_command(correct_mary)
    expect ran.exit_code == 2 and ran.stderr.contains("give at least one of --to-date")
  })
}

test "--any-note is refused beside --note, with nothing to correct, and by add" with scenarios {
  (command, why) = each<(Text, Text)>(
    ("withdraw i {any_mary} --note 'page 4'", "not both"),
    ("withdraw i 1851 Brien Ann Ennis --note '' --any-note", "not both"),
    ("correct i {any_mary} --note 'page 4' --to-date 1841", "not both"),
    ("correct i 1851 Brien Ann Ennis --note '' --any-note --to-date 1841", "not both"),
    ("correct i {any_mary}", "give at least one of --to-date"),
    ("add i {any_mary}", "unknown option"),
  )
  with_sample(() => {
    before = all_files()
    ran = run_command(command)
    expect ran.exit_code == 2 and ran.stdout == "" and ran.stderr.contains(why)
    expect all_files() == before
  })
}

test "an option that takes a value is refused if it's given twice" with scenarios {
  (command, option) = each<(Text, Text)>(
    ("create j --from rows --from more", "--from"),
    ("create j --from - --from -", "--from"),
    ("create j --variants variants --variants variants", "--variants"),
    ("create j --width 128 --width=128", "--width"),
    ("add i 1851 Ryan Mary Kilkee --note 'of Pat' --note 'p. 7'", "--note"),
    ("add i --note '' 1851 Ryan Mary Kilkee --note ''", "--note"),
    ("{withdraw_mary} --note 'page 4'", "--note"),
    ("{correct_mary} --note 'page 4' --to-date 1841", "--note"),
    ("{correct_mary} --to-date 1841 --to-date 1842", "--to-date"),
    ("{correct_mary} --to-surname Kane --to-surname Keane", "--to-surname"),
    ("{correct_mary} --to-forename May --to-date 1841 --to-forename May", "--to-forename"),
    ("{correct_mary} --to-parish Cree --to-parish Ennis", "--to-parish"),
    ("correct i {any_mary} --to-note=p5 --to-note=p6", "--to-note"),
    ("find i --forename Mary --forename Ann", "--forename"),
    ("find i Murphy --parish Kilkee --parish Doon", "--parish"),
  )
  with_sample(() => {
    write_file("more", row(0))
    before = all_files()
    ran = run_command(command)
    expect ran.exit_code == 2 and ran.stdout == ""
    expect ran.stderr.contains("{option} was given twice") and all_files() == before
  })
}

test "--any-note has no value to lose, so it may be given twice" with scenarios {
  with_sample(() => {
    expect output("correct i {any_mary} --any-note --to-note p5") == "corrected\n"
    expect output("withdraw i {any_mary} --any-note") == "withdrawn\n"
  })
}
