// Repairing what an interrupted command has left.
import crc
import json
import server/scenarios { read_file, write_file }
import ./machine { index_text, john, output, variants, with_machine, with_sample }

test "whichever command comes first repairs an interrupted shuffle" with scenarios {
  with_sample(() => {
    command = each("find i", "find i Murphy", "check i", "add i 1851 Brien Ann Ennis")
    answer = output(command)
    whole = index_text()

    // John is in neither his old slot nor a new one, and only the undo record has him.
    line = "MURPHY/STMARYS\t{john.replace("\n", "\t")}"
    write_file("i/index.txt", whole.replace(line, " ".repeat(line.size)))
    header = `{"width":128,"slot_count":64,"variants_checksum":` + "{crc.crc32(0, variants)}}"
    write_file(
      "i/undo.json",
      `{"header":`
        + header
        + `,"stretch":{"start":32,"end":48},`
        + `"old_slots":[{"slot":39,"line":`
        + json.quote(line)
        + "}]}",
    )

    expect index_text() != whole and output(command) == answer
    expect index_text() == whole and read_file("i/undo.json") is none
  })
}

// The record and the lookup's names were taken from a real run, and indexes in use may have them.
test "a change with --any-note that an earlier build left half made is undone" with scenarios {
  tom = "1850\tKane\tTom\tDoon\tp. 7"
  written: List<Text> = ["i/history.txt", "i/lookup/898.txt", "i/lookup/any-note-f27.txt"]
  with_machine(() => {
    _ = output("create i --from -", "{tom}\n")
    whole = index_text()
    line = "KANE/DOON\t{tom}\t"
    write_file("i/index.txt", whole.replace(line, " ".repeat(line.size)))
    for path in written { write_file(path, "withdraw\t{tom}\n") }
    write_file(
      "i/undo.json",
      `{"header":{"width":128,"slot_count":64,"variants_checksum":0},`
        + `"stretch":{"start":31,"end":32},`
        + `"old_slots":[{"slot":31,"line":"KANE/DOON\t1850\tKane\tTom\tDoon\tp. 7\t"}],`
        + `"history_end":{"history_size":0,"bucket":2200,"bucket_size":0,`
        + `"any_note":{"bucket":3879,"size":0}}}`,
    )

    expect output("history i") == "" and index_text() == whole
    for path in written { expect read_file(path) == "" }

    expect output("withdraw i 1850 Kane Tom Doon --any-note") == "withdrawn\n"
    for path in written { expect read_file(path) == "withdraw\t{tom}\n" }
  })
}
