// Lists of changes.
import tasks
import server/scenarios { power_loss, run_command, write_file }
import ./machine {
  correction, cut_off, expect_no_change, failure, output, row, rows, with_machine, with_situation,
  withdrawal,
}

test "a list is refused whole, by its first bad row" with scenarios {
  in_row_1 = "one of its entries is also in row 1"
  (bad, why) = each<(Text, Text)>(
    (withdrawal(0), in_row_1),
    (withdrawal(50), in_row_1),
    (correction(0, 50), in_row_1),
    (correction(1, 0), in_row_1),
    (correction(1, 50), in_row_1),
    (correction(50, 51), in_row_1),
    ("withdraw\t1800\tKane\tTom\tDoon\n", in_row_1),
    (withdrawal(9), "no such entry"),
    (correction(1, 1), "the corrected entry is already in the index"),
    (correction(1, 2), "the corrected entry is already in the index"),
    (correction(1, 9000), "the date has to be a real one, as YYYY, YYYY-MM or YYYY-MM-DD"),
    (row(1), "expected withdraw and five fields, or correct and ten, between tabs"),
  )
  with_situation(:blank, () => {
    list = "{correction(0, 50)}\n{bad}{withdrawal(2)}nonsense\n"
    expect_no_change("change-rows i -", failure(2, "row 3: {why}"), list)
  })
}

test "wherever a list is cut, only changes that were sent whole are made" with scenarios {
  whole = "{withdrawal(0)}{correction(1, 50).replace("\n", "p. 7\n")}"
  with_situation(:blank, () => {
    for size in 1..whole.size {
      input = whole[..size]
      if not input.ends_with("\n") {
        expect_no_change("change-rows i -", cut_off(input.count("\n") + 1), input)
      }
    }

    write_file("list", whole.trim_suffix("\n"))
    expect output("change-rows i list") == "withdrawn\ncorrected\n"
    expect output("history i") == whole
  })
}

test "a list stops at a row that another run has spoiled, and passes one that it has done"
    with scenarios {
  with_situation(:blank, () => {
    list = scenarios.start_command("change-rows i -")
    list.type_text("{withdrawal(0)}{withdrawal(1)}\n{correction(2, 50)}{withdrawal(3)}")
    scenarios.wait(1s)
    _ = output("withdraw i 1801 Kane Tom Doon")
    _ = output("add-rows i -", row(50))
    list.close_input()

    expect list.wait_for_exit(10s) == 2 and list.stdout() == "withdrawn\nalready withdrawn\n"
    expect list.stderr().starts_with("baptisms: row 4: the corrected entry is already in the index")
    expect output("find i") == "{rows(2, 4)}{row(50)}"
    expect output("history i") == "{withdrawal(1)}{withdrawal(0)}"
  })
}

test "a list sees what another run files among the blanks that it has been through" with scenarios {
  with_machine(() => {
    _ = output("create i --from -", rows(0, 60))
    list = List.filled_by(50, n => withdrawal(n + 5)).join("")
    _ = output("change-rows i -", list)

    repeat = scenarios.start_command("change-rows i -")
    repeat.type_text(list)
    scenarios.wait(1s)
    _ = output("add-rows i -", "1830\tKane\tAnn\tDoon\n{row(40)}")
    repeat.type_text("withdraw\t1830\tKane\tAnn\tDoon\n")
    repeat.close_input()

    already = "already withdrawn\n"
    expect repeat.wait_for_exit(60s) == 0
    expect repeat.stdout() == "{already.repeat(35)}withdrawn\n{already.repeat(14)}withdrawn\n"
    expect output("find i") == "{rows(0, 5)}{rows(55, 60)}"
  })
}

test "a long list lets another run in before it ends" with scenarios {
  with_situation(:crowded, () => {
    scenarios.set_disk_fault(:slow(3ms))
    input = List.filled_by(30, n => withdrawal(n)).join("")
    list = scenarios.start_command("change-rows i -", piped_input: copy input.bytes)
    scenarios.wait_for(10s, () => list.stdout() != "")
    expect 1 <= output("history i").count("\n") < 30
    expect list.wait_for_exit(60s) == 0 and output("history i") == input
  })
}

test "whatever fails, several proofreaders' changes are each made once" with scenarios {
  set_time_limit(120s)
  changes: List<Text> = [correction(0, 100), withdrawal(1), correction(2, 101)]
  lists: List<Text> = ["{changes[0]}{changes[1]}", "{changes[0]}{changes[2]}"]
  with_situation(:crowded, () => {
    runs = simulate(() => tasks.map_index(2, person => {
      run_command("change-rows i -", input: lists[person])
    }))

    power_loss()

    (history, found) = (output("history i"), output("find i"))
    is_made = changes.map(change => history.contains(change))
    expect history.count("\n") == is_made.count(made => made)
    for person, ran in runs {
      acknowledged = lists[person].lines()[..ran.stdout.count("\n")]
      expect acknowledged.all(change => history.contains(change))
    }

    kept = List.filled_by(31, n => n).filter(n => n >= 3 or not is_made[n])
    added = [(0, 100), (2, 101)].filter(one => is_made[one.0]).map(one => one.1)
    expect found == (kept + added).map(n => row(n)).join("")

    // Everyone can just submit their lists again.
    for list in lists { _ = output("change-rows i -", list) }
    expect output("find i") == "{rows(3, 31)}{rows(100, 102)}"
    expect output("history i").lines().map(line => "{line}\n").sorted() == changes.sorted()
  })
}
