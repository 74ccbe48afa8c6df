// Repairing what an interrupted command has left.
import crc
import json
import server/scenarios { read_file, write_file }
import ./machine { index_text, john, output, variants, with_sample }

test "whichever command comes first repairs an interrupted shuffle" with scenarios {
  with_sample(() => {
    command = each("find i", "find i Murphy", "check i", "add i 1851 Brien Ann Ennis")
    answer = output(command)
    whole = index_text()

    // John is in neither his old slot nor a new one, and only the undo record has him.
    line = "MURPHY/STMARYS\t{john.replace("\n", "\t")}"
    write_file("i/index.txt", whole.replace(line, " ".repeat(line.size)))
    header = `{"width":128,"slot_count":64,"variants_checksum":` + "{crc.crc32(0, variants)}}"
    write_file(
      "i/undo.json",
      `{"header":`
        + header
        + `,"stretch":{"start":32,"end":48},`
        + `"old_slots":[{"slot":39,"line":`
        + json.quote(line)
        + "}]}",
    )

    expect index_text() != whole and output(command) == answer
    expect index_text() == whole and read_file("i/undo.json") is none
  })
}
