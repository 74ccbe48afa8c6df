// Adding baptisms, singly and in rows.
import tasks
import server/scenarios { check_all_or_nothing, check_concurrent, power_loss, run_command }
import ./machine {
  Situation, failure, hints, index_text, mary, next_kane, output, row, rows, with_sample,
  with_situation,
}

test "a baptism is filed once, however often it's added" with scenarios {
  with_sample(() => {
    command = "add i 1845 'O Murchu' Nóra Doon --note 'twin '"
    expect output(command) == "filed at line 17\n"
    expect output(command) == "already filed at line 17\n"
    expect output("find i murphy --parish doon") == "{mary}1845\tO Murchu\tNóra\tDoon\ttwin \n"
  })
}

test "a baptism that can't be filed changes nothing" with scenarios {
  with_sample(() => {
    before = index_text()
    expect run_command("add i 1845 Murphy 'a\nb' Doon")
      == failure(2, "a field has a tab, a line break or another control character")
    expect run_command("add i 1845 Murphy Ann '?'") == failure(2, "the parish has no letters")
    expect index_text() == before
  })
}

test "each row is acknowledged, and one bad row stops them all" with scenarios {
  with_sample(() => {
    row = "1845\tMurphy\tNóra\tDoon\n"
    expect run_command("add-rows i -", input: "{row}1845-02-30\tKane\tTom\tDoon\n")
      == failure(2, "row 2: the date has to be a real one, as YYYY, YYYY-MM or YYYY-MM-DD")
    expect output("add-rows i -", "{row}{mary}") == "filed at line 17\nalready filed at line 9\n"
    expect output("check i") == "sound: 5 entries in 64 slots, 7% full\n"
  })
}

test "an acknowledgment says how room was made" with scenarios {
  situation = each(Situation.all)
  with_situation(situation, () => { expect output(next_kane) == situation.acknowledgment })
}

test "whatever fails, an addition happens whole or not at all" with scenarios {
  set_time_limit(120s)
  with_situation(each(Situation.all), () => {
    check_all_or_nothing(next_kane, reads: ["find i", "check i"], ignored_files: hints)
  })
}

test "an addition and another command act as if one ran after the other" with scenarios {
  set_time_limit(120s)
  other = each(next_kane, "add i 1901 Kane Ann Doon", "find i Kane", "check i")
  with_situation(each(Situation.all), () => {
    check_concurrent(next_kane, other, reads: ["find i", "check i"])
  })
}

test "whatever fails, several genealogists keep all that they were told is filed" with scenarios {
  set_time_limit(120s)
  with_situation(:crowded, () => {
    runs = simulate(() => tasks.map_index(3, person => {
      run_command("add-rows i -", input: rows(100 + 2 * person, 102 + 2 * person))
    }))

    power_loss()

    found = output("find i")
    expect found.starts_with(rows(0, 31)) and output("check i").starts_with("sound")
    for person, ran in runs {
      expect found.contains(rows(100 + 2 * person, 100 + 2 * person + ran.stdout.count("\n")))
    }

    // Everyone can just submit their rows again.
    _ = output("add-rows i -", rows(100, 106))
    expect output("find i") == "{rows(0, 31)}{rows(100, 106)}"
  })
}
