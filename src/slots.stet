// The index file: a header line, and then slots. Each slot is a line of the same width, which holds
// an entry's line or nothing, and is padded with spaces. Outside this module a slot has no padding,
// so a blank one is "".
import io
import ./blanks { Blanks }
import ./headers { Header, Width, bad_header }
import ./layout { Stretch }
import ./problems { Damage }

pub fn path_in(folder: Path) -> Path { "{folder}/index.txt" }

// Where a slot is in a text editor, which counts from 1 and counts the header.
pub fn line_number(slot: Size) -> Int { slot + 2 }

pub fn damage_at(slot: Size, what: Str) -> Damage {
  Damage { message: "line {line_number(slot)} {what}" }
}

pub fn padded(line: Str, width: Width) -> Text {
  require line.size < width
  claim result.size == width and result.starts_with(line) and result[width - 1] == '\n'
  claim every at in line.size..width - 1 { result[at] == ' ' }

  "{line}{" ".repeat(width - 1 - line.size)}\n"
}

fn unpadded(slot: Size, bytes: [u8]) -> Str {
  // Padding and unpadding give back the line, unless it ends in a space. An entry's ends in a tab.
  claim every line: Text {
    every width: Width {
      if line.size < width and not line.ends_with(" ") and bytes == padded(line, width).bytes {
        succeeds and result == line
      }
    }
  }

  body = bytes.strip_suffix("\n") else fail damage_at(slot, "has the wrong width")

  // Blanks can come by the thousand, and `skip` is far quicker than the loop.
  if body.skip(0, " ") == body.size { return "" }
  var size = body.size
  while size > 0 and body[size - 1] == ' ' { size -= 1 }
  body[..size].utf8() else fail damage_at(slot, "isn't UTF-8")
}

// The index file while it's open. `blanks` has those that searches have already read through.
// `writes` has what's been written since it was opened, for proofs.
pub type Slots {
  file: io.File,
  pub readonly header: Header,
  pub readonly blanks: Blanks = Blanks.new(),
  writes: ProofOnly<List<Placed>> = proof_only([]),
}
  claim @header.slot_count >= layout.min_slot_count

// What each slot holds now, if they held `found` when the file was opened.
pub spec fn Slots.lines(self, found: [Text]) -> [Text] { after_writes(found, @writes) }

spec fn after_writes(found: [Text], writes: [Placed]) -> [Text] {
  claim result.size == found.size

  last = writes.last() else return found
  earlier = after_writes(found, writes[..writes.size - 1])
  if last.slot < earlier.size { earlier.with_item_at(last.slot, last.line) } else { earlier }
}

// A proof can't look at the disk, so this is the condition of each claim about what the file holds:
// every read of a slot has given what was last written there, or else what `found` has there.
pub spec fn Slots.began_as(self, found: [Text]) -> Bool {
  found.size == @header.slot_count
    and every Slots.decode(file, slot, _) returned line {
      slot < found.size and line == file.lines(found)[slot]
    }
}

// Every slot that's remembered as blank is blank. A search skips those, so its claims need this to
// be true beforehand. It's true of a file that has just been opened.
pub spec fn Slots.remembers_truly(self, found: [Text]) -> Bool {
  @blanks.are_true_of(@lines(found))
}

pub fn Slots.of(take file: io.File) -> Slots {
  size = file.size()
  start = file.read_exact(0, min(size, 64)) else fail file.error(:changed)
  header = Header.parse(start) else fail bad_header()
  if size % header.width != 0
      or size / header.width != header.slot_count + 1
      or header.slot_count < layout.min_slot_count {
    fail Damage { message: "the file isn't the size that its header gives" }
  }

  Slots { file, header }
}

// Opening the file only reads the header's words. This looks at every byte of its line.
pub fn Slots.check_header(self) {
  line = @file.read_exact(0, @header.width) else fail @file.error(:changed)
  if line != padded(@header.line(), @header.width).bytes { fail bad_header() }
}

pub fn Slots.all(self) -> Stretch { Stretch { start: 0, end: @header.slot_count } }

// The `size` bytes at offset `at` belong to the stretch's slots.
pub spec fn Slots.is_within(self, stretch: Stretch, at: Int, size: Int) -> Bool {
  (stretch.start + 1) * @header.width <= at and at + size <= (stretch.end + 1) * @header.width
}

fn Slots.offset(self, slot: Size) -> Int { (slot + 1) * @header.width }

pub fn Slots.read_bytes(self, start: Size, count: Size) -> List<u8> {
  @file.read_exact(@offset(start), count * @header.width) else fail @file.error(:changed)
}

// Every line that's read passes through here, which is how `began_as` sees it.
pub fn Slots.decode(self, slot: Size, bytes: [u8]) -> Str { unpadded(slot, bytes) }

pub fn Slots.read(self, slot: Size) -> Text {
  claim every found: List<Text> {
    if succeeds and @began_as(found) { slot < found.size and result == @lines(found)[slot] }
  }

  @decode(slot, @read_bytes(slot, 1))
}

pub fn Slots.write(edit self, slot: Size, line: Str) {
  require slot < @header.slot_count
  claim @header == old @header
  claim before io.File.write_at(_, at, bytes) {
    at == (slot + 1) * old @header.width and bytes.size == old @header.width
  }

  // The write that proofs remember is the one that's made.
  claim if succeeds {
    any io.File.write_at(_, _, bytes) returned _ { bytes == padded(line, @header.width).bytes }
  }

  claim every found: List<Text> {
    if succeeds and slot < found.size {
      @lines(found) == (old self).lines(found).with_item_at(slot, line)
    }
  }

  claim every found: List<Text> {
    if (old self).remembers_truly(found) { @remembers_truly(found) }
  }

  @blanks.remove(slot)
  @file.write_at(@offset(slot), padded(line, @header.width))
  @writes = proof_only(@writes + [Placed { slot, line }])
}

pub fn Slots.sync(self) { @file.sync() }

// A slot, and what it holds.
pub data Placed { slot: Size, line: Text }

// Takes these slots for blank, on the word of an earlier turn.
pub fn Slots.assume(edit self, take known: Blanks) { @blanks = known }

// Notes a stretch that has just been found to be blank.
pub fn Slots.remember(edit self, stretch: Stretch) { @blanks.add(stretch) }
