import io
import system { FakeDisk }
import ./index { Index }
import ./names { Variants }
import ./problems { Damage }

with Fs, Disk, FileInfo, FileControl = FakeDisk.new()

fn check_index() -> Int {
  opened = Index.open("i")
  opened.reading(file => count_entries(file, opened.filing))
}

// Only an entry's own fields can be changed into something else that this program might have saved.
test "a check notices a change to any byte that isn't in an entry's fields" {
  entry = Entry { date: "1850", surname: "Kane", forename: "Tom", parish: "Doon" }
  _ = index.create("i", 70, "Kane, Keane", [entry.line(Variants.parse(""))])
  expect check_index() == 1

  sound = io.read("i/index.txt")
  row_start = sound.find_bytes(entry.row()) else panic("the entry is in the file")
  replacement = each<u8>(0, '\t', '\n', ' ', '1', 'x')
  for at, byte in sound {
    if byte == replacement or row_start <= at < row_start + entry.row().size { continue }
    Fs.files["i/index.txt"] = copy sound
    Fs.files["i/index.txt"][at] = replacement
    expect check_index() fails Damage { .. }
  }
}
