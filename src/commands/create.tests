// Creating an index.
import server/scenarios {
  check_all_or_nothing, check_concurrent, read_file, run_command, write_file,
}
import ./machine {
  ann, expect_no_change, failure, hints, mary, output, row, with_machine, with_sample,
}

test "bad rows make no index" with scenarios {
  with_machine(() => {
    expect run_command("create i --from -", input: "{ann}1850\tBrien\n") == failure(
      2,
      "row 2: expected a date, surname, forename, parish and perhaps a note, between tabs",
    )
    expect run_command("create i --from -", input: [0xd3, '\n'])
      == failure(2, "row 1: it isn't UTF-8")
    expect run_command("create i --from - --width 64", input: "1850\tA\tB\tC\t{"x".repeat(48)}\n")
      == failure(2, "row 1: the entry needs a width of 65 bytes, and the index has 64")
    expect run_command("find i") == failure(1, "i/index.txt: no such file or folder")
  })
}

test "a creation says how many repeated rows it merged" with scenarios {
  tom = "1843\tKane\tTom\tDoon\n"
  (input, created) = each(
    ("{tom}{ann}{mary}{tom}", "3 entries, merging 1 repeated row"),
    (tom.repeat(3), "1 entry, merging 2 repeated rows"),
    (tom.repeat(1001), "1 entry, merging 1,000 repeated rows"),
    ("{tom}1843\tKANE\tTom\tDoon\r\n\n", "2 entries"),
  )
  with_machine(() => {
    expect output("create i --from -", input) == "created an index of {created}\n"
  })
}

// Rows with the same number give the same entry, and an empty row gives none.
table GivenRow | text: Str                    | entry: Int? {
  no_note      | "1843\tKane\tTom\tDoon\n"    | 1
  empty_note   | "1843\tKane\tTom\tDoon\t\n"  | 1
  with_cr      | "1843\tKane\tTom\tDoon\r\n"  | 1
  blank_note   | "1843\tKane\tTom\tDoon\t \n" | 2
  capitals     | "1843\tKANE\tTom\tDoon\n"    | 3
  murphy       | "1843\tMurphy\tTom\tDoon\n"  | 4
  variant      | "1843\tMurphey\tTom\tDoon\n" | 5
  empty        | "\n"                         | none
  empty_cr     | "\r\n"                       | none
}

test "every row that's given is reported as an entry or a repeat" (given: List<GivenRow>)
    with scenarios {
  numbers = given.filter_map(one => one.entry)
  entry_count = Set.of(numbers).size
  merging = match numbers.size - entry_count {
    0 => ""
    1 => ", merging 1 repeated row"
    else => ", merging {(numbers.size - entry_count).with_commas()} repeated rows"
  }

  with_machine(() => {
    input = given.map(one => one.text).join("")
    expect output("create i --variants variants --from -", input)
      == "created an index of {entry_count.with_noun("entry", "entries")}{merging}\n"
    expect output("find i").count("\n") == entry_count
  })
}

test "an entry may fill its line" with scenarios {
  with_machine(() => {
    row = "1850\tA\tB\tC\t{"x".repeat(46)} \n"
    _ = output("create i --from - --width 64", row)
    expect output("find i") == row
  })
}

test "creating never overwrites" with scenarios {
  with_sample(() => {
    expect run_command("create i") == failure(2, "there's already an index there")
    write_file("k/undo.json", "")
    expect run_command("create k") == failure(2, "there's already an index there")
    write_file("j/variants.txt", "Kane, Keane")
    expect run_command("create j") == failure(2, "the folder already has a different variants.txt")
  })
}

test "creating leaves someone else's activity.json alone" with scenarios {
  with_machine(() => {
    write_file("i/activity.json", "a diary")
    created = run_command("create i")
    expect read_file("i/activity.json") == "a diary"
    expect created == failure(2, "the folder already has an activity.json")
  })
}

test "a new index never takes over a history" with scenarios {
  with_machine(() => {
    write_file("i/{each("history.txt", "lookup/000.txt")}", "withdraw\t{ann}")
    expect_no_change("create i", failure(2, "the folder already has a history.txt or a lookup"))
  })
}

test "whatever fails, an index is created whole or not at all" with scenarios {
  with_machine(() => {
    check_all_or_nothing(
      "create i --variants variants --from rows",
      reads: ["find i"],
      ignored_files: hints,
    )
  })
}

test "of two creations at once, one wins" with scenarios {
  with_machine(() => {
    check_concurrent("create i --variants variants", "create i --from rows", reads: ["find i"])
  })
}
