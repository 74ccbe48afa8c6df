// The variants: which are accepted, and what they find.
import server/scenarios { read_file, run_command, write_file }
import ./machine { failure, john, mary, output, rows, sean, with_machine, with_sample }

test "variants that aren't UTF-8 are refused, as rows are" with scenarios {
  with_machine(() => {
    write_file("latin", concat(["Murphy, ", [0xd3], " Murchu\n"]))
    expect run_command("create i --variants latin") == failure(2, "the variants aren't UTF-8")
  })
}

test "variants with tabs for commas, or with CR for line breaks, are refused" with scenarios {
  with_machine(() => {
    (text, line, why) = each(
      ("Murphy, Murphey\nKane\tKeane\n", 2, "a spelling can't hold a control character (U+0009)"),
      ("Murphy, Murphey\rKane, Keane\r", 1, "a spelling can't hold a control character (U+000D)"),
      ("# Clare\rKane, Keane\r", 1, "it has a control character"),
    )
    write_file("odd", text)
    expect run_command("create i --variants odd")
      == failure(2, "line {line} of the variants: {why}, such as a tab in place of a comma")
  })
}

// No surname can have a control character, so one in the variants is always between two spellings.
test "whatever comes between two groups, they're kept apart or refused" with scenarios {
  controls = List
    .filled_by(0x2100, code => Char.of(u32(code)))
    .filter_map(char => char)
    .filter(char => char.is_unsafe_to_print())
  (keane, cahane) = ("1850\tKeane\tTom\tDoon\t\n", "1850\tCahane\tTom\tDoon\t\n")
  with_machine(() => {
    for n, between in controls {
      write_file("groups", "Kane,\tKeane{between}Cahan, Cahane\r\n")
      created = run_command("create i{n} --variants groups --from -", input: "{keane}{cahane}")
      if created.exit_code == 2 and between != '\n' { continue }
      expect output("find i{n} Kane") == keane and output("find i{n} Cahan") == cahane
    }
  })
}

test "variants with a semicolon for a comma, or a comment after them, are refused" with scenarios {
  with_machine(() => {
    (text, line, char) = each(
      ("Murphy, Murphey\nKane; Keane\n", 2, ";"),
      ("# Clare\n\nMurphy, Murphey # Clare\n", 3, "#"),
    )
    write_file("odd", text)
    expect run_command("create i --variants odd")
      == failure(2, "line {line} of the variants: a spelling can't hold \"{char}\"")
    expect read_file("i/index.txt") is none and read_file("i/variants.txt") is none
  })
}

// What may follow a spelling in a list of variants. A mark is meant as a comma would be.
type Gap = comma | padded_comma | line_break | comment_line | mark(Mark)
type Mark = u8 where it < 128 and not (it.is_letter() or it.is_digit() or "\n .-'`\"".has(it))
type Gaps = List<Gap> where it.size <= 6

test "if variants are accepted, each spelling finds its whole group" (gaps: Gaps) with scenarios {
  var text = "O'Name 0", groups: List<List<Int>> = [[0]]
  for index, gap in gaps {
    text.add(match gap {
      :comma => ","
      :padded_comma => "\t,\t "
      :line_break => "\r\n"
      :comment_line => "\n# Clare; p. 3\n\n"
      :mark(mark) => " {Char(mark)} "
    })

    text.add("O'Name {index + 1}")
    if gap is :line_break | :comment_line { groups.push([]) }
    groups[groups.size - 1].push(index + 1)
  }

  with_machine(() => {
    write_file("groups", text)
    register = rows_named(groups.flatten())
    created = run_command("create i --variants groups --from -", input: register)
    if created.exit_code == 2 and gaps.any(gap => gap is :mark(_)) { return }
    for group in groups {
      for n in group { expect output("find i oname{n}") == rows_named(group) }
    }
  })
}

fn rows_named(numbers: [Int]) -> Text {
  numbers.map(n => "1850\tO'Name {n}\tTom\tDoon\t\n").join("")
}

test "the variants still work once the file has grown" with scenarios {
  with_sample(() => {
    expect output("add-rows i -", rows(0, 41)).contains("growing the file to 90 slots")
    expect output("find i 'o murchu'") == "{mary}{sean}{john}"
    expect output("check i") == "sound: 45 entries in 90 slots, 50% full\n"
  })
}

test "edited variants are noticed, since they would hide entries" with scenarios {
  with_sample(() => {
    write_file("i/variants.txt", "Murphey, Murphy")
    expect run_command("find i Murphy") == failure(
      3,
      "the index is damaged: variants.txt isn't the one that its entries were filed by",
    )
  })
}

test "an index that has lost its variants is damaged" with scenarios {
  with_sample(() => {
    scenarios.main_host().edit_disk(disk => { _ = disk.files.swap_remove("i/variants.txt") })
    expect run_command("check i") == failure(3, "the index is damaged: variants.txt is missing")
  })
}
