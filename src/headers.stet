// The index file's first line, which says how the rest is laid out.
import ./problems { Damage }

// Bytes in a line of the file, with its line break. The least has room for the header.
pub type Width = Int where 64 <= it <= 4096

// `variants_checksum` identifies the variants that the keys were made from.
pub data Header { width: Width, slot_count: Size, variants_checksum: u32 }

// It begins with #, which sorts before every key.
pub fn Header.line(self) -> Text {
  "# baptisms 1 width {@width} slots {@slot_count} variants {@variants_checksum.hex(8)}"
}

pub fn Header.parse(bytes: [u8]) -> Header? {
  line = try bytes.cut('\n').0.utf8()
  ["#", "baptisms", "1", "width", width, "slots", count, "variants", checksum] =
    line.words().list() else return none
  Header {
    width: try Width.of(try width.to_int()),
    slot_count: try Size.of(try count.to_int()),
    variants_checksum: try u32.of(try checksum.parse_digits(16)),
  }
}

pub fn bad_header() -> Damage { Damage { message: "line 1 isn't an index's header" } }
