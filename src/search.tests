import system { FakeDisk }
import ./samples { new_index, numbered }

with Fs, Disk, FileInfo, FileControl = FakeDisk.new()

test "a search sees each entry once, though they're moved between its pages" {
  opened = new_index()
  for n in 0..40 { _ = opened.add(opened.filing.line(numbered(1000 + n))) }
  var seen = List<Entry>()
  everything = Query { surname: none, forename: none, parish: none }
  find(opened, everything, each(1, 7, 40), found => {
    seen.push(found)
    _ = opened.add(opened.filing.line(numbered(seen.size)))
  })

  expect seen == List.filled_by(40, n => numbered(1000 + n))
}

// Each spelling is listed with its group, so that the model below needs none of the real code.
table Surname | spelling: Str | group: Int {
  kane        | "Kane"        | 0
  keane       | "keane"       | 0
  cathain     | "Ó Catháin"   | 0
  kan         | "Kan"         | 1
  kanes       | "Kanes"       | 2
}

table Place | spelling: Str | group: Int {
  doon      | "Doon"        | 0
  loud_doon | "DOON"        | 0
  doonbeg   | "Doon Beg"    | 1
}

table Forename | spelling: Str | group: Int {
  sean         | "Seán"        | 0
  plain_sean   | "sean"        | 0
  unknown      | ""            | 1
}

data Baptism { surname: Surname, place: Place, forename: Forename }
type Register = List<Baptism> where it.size <= 40

fn Baptism.entry(self) -> Entry {
  Entry {
    date: "1850",
    surname: @surname.spelling,
    forename: @forename.spelling,
    parish: @place.spelling,
  }
}

test "a search finds just what a plain filter does" (
  register: Register,
  surname: Surname?,
  place: Place?,
  forename: Forename?,
) {
  _ = index.create("i", 64, "Kane, Keane, Ó Catháin", [])
  opened = Index.open("i")
  for baptism in register { _ = opened.add(opened.filing.line(baptism.entry())) }

  query = Query {
    surname: surname.map(it => copy it.spelling),
    forename: forename.map(it => copy it.spelling),
    parish: place.map(it => copy it.spelling),
  }

  var rows = List<Text>()
  find(opened, query, 2, found => rows.push(found.row()))

  matches = register.filter(
    one => (surname is none or surname?.group == one.surname.group)
      and (place is none or place?.group == one.place.group)
      and (forename is none or forename?.group == one.forename.group)
  )
  expect rows.sorted() == Set.of(matches.map(one => one.entry().row())).keys().sorted()
}
