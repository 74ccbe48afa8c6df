// Checking an index for damage.
import server/scenarios { run_command, write_file }
import ./machine { all_files, ann, failure, index_text, mary, output, with_sample, withdraw_mary }

table Harm     | text: Str   | replacement: Str | report: Str {
  wrong_key    | "\tBrien"   | "\tBrian"        | "line 57 is under the wrong key"
  bad_date     | "1851"      | "185x"           | "line 57 isn't an entry: the date has to be a real one"
  lost_tab     | "Ennis\t\t" | "Ennis  "        | "line 57 isn't an entry"
  misplaced    | "1860-11"   | "1800-11"        | "line 41 is out of order"
  joined_lines | " \nOBRIEN" | "  OBRIEN"       | "line 56 has the wrong width"
  longer_line  | "Ann"       | "Anne"           | "the file isn't the size that its header gives"
}

test "a check finds an edit that breaks the file" with scenarios {
  with_sample(() => {
    harm = each(Harm.all)
    write_file("i/index.txt", index_text().replace(harm.text, harm.replacement))
    checked = run_command("check i")
    expect checked.exit_code == 3
    expect checked.stderr.starts_with("baptisms: the index is damaged: {harm.report}")
  })
}

test "a check finds a header that has run into the next line" with scenarios {
  with_sample(() => {
    text = index_text()
    write_file("i/index.txt", "{text[..127]}x{text[128..]}")
    expect run_command("check i")
      == failure(3, "the index is damaged: line 1 isn't an index's header")
  })
}

test "whatever else is in one of an index's own files is damage" (junk: List<u8>) with scenarios {
  with_sample(() => {
    path = "i/{each("index.txt", "variants.txt", "undo.json")}"
    is_unchanged = scenarios.read_file_bytes(path) == junk
    write_file(path, junk)
    expect run_command("check i").exit_code == if is_unchanged { 0 } else { 3 }
  })
}

test "a check notices if the history or its lookup is lost or edited" with scenarios {
  with_sample(() => {
    _ = output(withdraw_mary)
    lookup =
      all_files().keys().first_where(path => path.contains("lookup/")) else panic("it's there")
    path = each(lookup, "i/history.txt")
    match each<Text?>(none, "", "withdraw\t{ann}", "withdraw\t{mary}".repeat(2), "junk\n") {
      some(text) => write_file(path, text)
      none => scenarios.remove_file(path)
    }

    expect run_command("check i").exit_code == 3
  })
}
