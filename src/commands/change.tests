// Withdrawing and correcting an entry that's named by all five of its fields.
import server/scenarios {
  CommandResult, check_all_or_nothing, check_concurrent, read_file, write_file,
}
import ./machine {
  Situation, ann, correct_mary, expect_no_change, failure, hints, index_text, john, mary, next_kane,
  output, row, rows, sean, with_machine, with_sample, with_situation, withdraw_mary,
}

test "a withdrawal blanks its line, and is in the history once" with scenarios {
  with_sample(() => {
    expect_no_change("history i", CommandResult {})
    before = index_text()
    expect output(withdraw_mary) == "withdrawn\n"
    line = "MURPHY/DOON\t{mary.replace("\n", "\t")}"
    expect index_text() == before.replace(line, " ".repeat(line.size))
    expect_no_change(withdraw_mary, CommandResult { stdout: "already withdrawn\n" })
    expect output("history i") == "withdraw\t{mary}"
    expect output("check i") == "sound: 3 entries in 64 slots, 4% full\n"
  })
}

test "an entry is only named by its exact spelling" with scenarios {
  with_sample(() => {
    named = each(
      "1840-01-09 Murphy Mary Doon --note 'page 4'",
      "1840-01-09 Murphey MARY Doon --note 'page 4'",
      "1840-01-09 Murphey Mary Doon --note 'page 4 '",
      "1840-01-09 Murphey Mary Doon",
      "1840-13 Murphey Mary Doon --note 'page 4'",
      "1840-01-09 Murphey Mary '?' --note 'page 4'",
      "1840-01-09 Murphey Mary Doon --note {"x".repeat(200)}",
    )
    expect_no_change("withdraw i {named}", failure(2, "no such entry"))
  })
}

test "an entry that was withdrawn can be added and withdrawn again" with scenarios {
  with_sample(() => {
    _ = output(withdraw_mary)
    expect output("add-rows i -", mary).starts_with("filed")
    expect output("find i") == "{mary}{sean}{john}{ann}"
    expect output(withdraw_mary) == "withdrawn\n"
    expect output("history i") == "withdraw\t{mary}".repeat(2)
  })
}

test "a withdrawal makes room, so the next addition doesn't grow the file" with scenarios {
  with_situation(:full, () => {
    _ = output("withdraw i 1800 Kane Tom Doon")
    expect read_file("i/activity.json")?.contains(`"entry_count":43`) == true
    _ = output(next_kane)
    expect output("check i") == "sound: 44 entries in 64 slots, 68% full\n"
  })
}

test "whatever fails, a withdrawal and its history happen whole or not at all" with scenarios {
  set_time_limit(120s)
  with_sample(() => {
    if each(false, true) { _ = output("withdraw i 1851 Brien Ann Ennis") }
    check_all_or_nothing(withdraw_mary, reads: ["history i", "find i"], ignored_files: hints)
  })
}

test "a correction replaces just the fields that it names" with scenarios {
  (options, corrected) = each(
    ("--to-date 1841", "1841\tMurphey\tMary\tDoon\tpage 4\n"),
    ("--to-surname Keane", "1840-01-09\tKeane\tMary\tDoon\tpage 4\n"),
    ("--to-forename ''", "1840-01-09\tMurphey\t\tDoon\tpage 4\n"),
    ("--to-parish Cree", "1840-01-09\tMurphey\tMary\tCree\tpage 4\n"),
    ("--to-note ''", "1840-01-09\tMurphey\tMary\tDoon\t\n"),
    ("--to-note p5 --to-surname Murphy", "1840-01-09\tMurphy\tMary\tDoon\tp5\n"),
  )
  with_sample(() => {
    expect output("{correct_mary} {options}") == "corrected\n"
    expect_no_change("{correct_mary} {options}", CommandResult { stdout: "already corrected\n" })
    expect output("find i") == "{corrected}{sean}{john}{ann}"
    expect output("history i") == "correct\t{mary.replace("\n", "\t")}{corrected}"
    expect output("check i") == "sound: 4 entries in 64 slots, 6% full\n"
  })
}

test "a correction that's refused changes nothing" with scenarios {
  is_there = "the corrected entry is already in the index"
  (command, why) = each<(Text, Text)>(
    ("{correct_mary} --to-forename Mary", is_there),
    ("correct i 1851 Brien Ann Ennis --to-date 1852", is_there),
    ("{correct_mary} --to-parish '?'", "the parish has no letters"),
    (
      "{correct_mary} --to-note 'a\tb'",
      "a field has a tab, a line break or another control character",
    ),
    (
      "{correct_mary} --to-note {"x".repeat(90)}",
      "the entry needs a width of 133 bytes, and the index has 128",
    ),
    ("correct i 1851 \"O'Brien\" Ann Ennis --to-date 1853", "no such entry"),
    ("correct i 1850 Brien Ann Ennis --to-date 1851", "no such entry"),
    ("correct i 1850 Brien Ann Ennis --to-date never", "no such entry"),
  )
  with_sample(() => {
    _ = output("add i 1852 Brien Ann Ennis")
    expect_no_change(command, failure(2, why))
  })
}

test "only the latest change that took an entry out can be repeated" with scenarios {
  with_sample(() => {
    (first, second) = ("{correct_mary} --to-date 1841", "{correct_mary} --to-date 1842")
    _ = output(first)
    expect_no_change(second, failure(2, "no such entry"))
    expect_no_change(withdraw_mary, failure(2, "no such entry"))

    // What has become of the result doesn't matter.
    _ = output("correct i 1841 Murphey Mary Doon --note 'page 4' --to-date 1843")
    expect output(first) == "already corrected\n"

    _ = output("add-rows i -", mary)
    expect output(second) == "corrected\n"
    expect_no_change(first, failure(2, "no such entry"))
  })
}

// The first Kane goes where the next one would be added.
const correct_kane = "correct i 1800 Kane Tom Doon --to-date 1900"

test "a correction doesn't grow a file that's at its limit" with scenarios {
  with_situation(:full, () => {
    expect output(correct_kane) == "corrected\n"
    expect output("find i") == "{rows(1, 44)}{row(100)}"
    expect output("check i") == "sound: 44 entries in 64 slots, 68% full\n"
  })
}

test "whatever fails, a correction and its history happen whole or not at all" with scenarios {
  set_time_limit(120s)
  with_situation(each(Situation.all), () => {
    check_all_or_nothing(correct_kane, reads: ["find i", "history i"], ignored_files: hints)
  })
}

test "a correction and another command act as if one ran after the other" with scenarios {
  set_time_limit(120s)
  other = each(correct_kane, "withdraw i 1800 Kane Tom Doon", next_kane, "find i", "history i")
  with_situation(:crowded, () => {
    check_concurrent(correct_kane, other, reads: ["find i", "history i"])
  })
}

test "a register is corrected by hand and by lists, and keeps its history" with scenarios {
  with_machine(() => {
    john_row = "1843-05-02\tMurphy\tJohn\tKilkee\tof Pat"
    joan_row = "1843-05-02\tKeane\tJoan\tKilkee\tof Pat"
    sean_rows = "1844\tÓ Murchú\tSeán\tKilkee\tp. 7\t1841-11\tÓ Murchú\tSeán\tDoon"
    twice = "1850\tKane\tMary\tDoon\tentered twice"
    write_file("v.txt", "Murphy, Murphey, Ó Murchú\nKane, Keane\n")
    write_file(
      "register",
      "{john_row}\n1850\tKane\tMary\tDoon\t\n{twice}\n"
        + "1844\tÓ Murchú\tSeán\tKilkee\tp. 7\n1851\tKane\tAnn\tDoon\t\n1842\tMurphey\tTom\tKilkee\t\n",
    )
    expect output("create clare --variants v.txt --from register")
      == "created an index of 6 entries\n"
    expect output(
      "correct clare 1843-05-02 Murphy John Kilkee --note 'of Pat' --to-surname Keane --to-forename Joan"
    ) == "corrected\n"

    list = "withdraw\t{twice}\ncorrect\t{john_row}\t{joan_row}\n\ncorrect\t{sean_rows}\n"
    expect output("change-rows clare -", list) == "withdrawn\nalready corrected\ncorrected\n"
    expect_no_change(
      "change-rows clare -",
      failure(2, "row 2: no such entry"),
      "withdraw\t1851\tKane\tAnn\tDoon\t\nwithdraw\t1842\tMurphy\tTom\tKilkee\t\n",
    )
    expect_no_change(
      "correct clare 1851 Kane Ann Doon --to-date 1850 --to-forename Mary",
      failure(2, "the corrected entry is already in the index"),
    )
    expect output("withdraw clare 1850 Kane Mary Doon --note 'entered twice'")
      == "already withdrawn\n"
    expect output("find clare")
      == "1850\tKane\tMary\tDoon\t\n1851\tKane\tAnn\tDoon\t\n{joan_row}\n"
        + "1841-11\tÓ Murchú\tSeán\tDoon\t\n1842\tMurphey\tTom\tKilkee\t\n"
    expect output("history clare")
      == "correct\t{john_row}\t{joan_row}\nwithdraw\t{twice}\ncorrect\t{sean_rows}\t\n"
  })
}
