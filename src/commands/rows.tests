// Reading rows, from a file or from input that may have been cut off.
import server/scenarios { read_file, run_command, write_file }
import ./machine { ann, cut_off, index_text, mary, output, variants, with_machine, with_sample }

test "no input is blamed on the system" (input: List<u8>) with scenarios {
  with_machine(() => {
    write_file("input", input)
    expect run_command("create i {each("--variants", "--from")} input").exit_code is 0 | 2
  })
}

test "a last row that's cut off on standard input is refused" with scenarios {
  with_sample(() => {
    before = index_text()
    input = "1851\tO'Brien\tMary\tDoon\n1852\tO'Brien\tPat\tKilke"
    expect run_command("add-rows i -", input: input) == cut_off(2)
    expect index_text() == before

    cut_note = "1843\tKane\tTom\tDoon\n1844\tKane\tAnn\tDoon\tof Pat and N"
    expect run_command("create doon --from -", input: cut_note) == cut_off(2)
    expect read_file("doon/index.txt") is none and read_file("doon/variants.txt") is none
  })
}

// Each way to send a row, with what a search then prints for it. They're in the file's order.
const sent_rows: List<(Text, Text)> = [
  ("\u{feff}1843\tKane\tTom\tKilkee\n", "1843\tKane\tTom\tKilkee\t\n"),
  ("\n", ""),
  ("1844\tKane\t\tKilkee\tof Nóra\r\n", "1844\tKane\t\tKilkee\tof Nóra\n"),
  ("\r\n", ""),
  ("1845\tKane\tAnn\tKilkee\t\n", "1845\tKane\tAnn\tKilkee\t\n"),
]

test "wherever standard input is cut, only rows that were sent whole are filed" with scenarios {
  is_adding = each(true, false)
  whole = sent_rows.map(sent => copy sent.0).join("").bytes
  with_machine(() => {
    for size in 0..=whole.size {
      input = whole[..size]
      if is_adding { _ = output("create i{size}") }
      command = if is_adding { "add-rows i{size} -" } else { "create i{size} --from -" }
      ran = run_command(command, input: input)

      found = run_command("find i{size}")
      complete = input.count(byte => byte == '\n')
      if input.is_empty() or input == "\u{feff}".bytes or input.ends_with("\n") {
        expect ran.exit_code == 0 and found.exit_code == 0
        expect found.stdout == sent_rows[..complete].map(sent => copy sent.1).join("")
      } else {
        expect found.stdout == "" and found.exit_code == if is_adding { 0 } else { 1 }
        expect ran == cut_off(complete + 1)
      }
    }
  })
}

test "a file that's given by name may end without a line break" with scenarios {
  with_machine(() => {
    write_file("saved", "\u{feff}{mary}{ann.trim_suffix("\n")}")
    _ = output("create i --from saved")
    _ = output("create j")
    _ = output("add-rows j saved")
    expect output("find i") == "{ann}{mary}" and output("find j") == "{ann}{mary}"
  })
}

test "a register is loaded, refuses a cut row, and is found by its variants" with scenarios {
  with_machine(() => {
    write_file(
      "v.txt",
      "# Clare; see p. 3 / p. 4\nO'Brien, Ó Briain, O`Bryan\n\"St. John\", Saint-John\nRyan\n",
    )
    obrien = "1843\tO'Brien\tJohn\tKilkee"
    obriain = "1844\tÓ Briain\tSeán\tKilkee\tof Pat; p. 7"
    write_file("register", "{obrien}\n1850\tSaint-John\tAnn\tDoon\n\n{obrien}\t\n{obriain}")
    expect output("create clare --variants v.txt --from register")
      == "created an index of 3 entries, merging 1 repeated row\n"

    input = "1851\tO'Brien\tMary\tDoon\n1852\tO'Brien\tPat\tKilke"
    expect run_command("add-rows clare -", input: input) == cut_off(2)
    expect output("find clare OBryan") == "{obrien}\t\n{obriain}\n"
  })
}
