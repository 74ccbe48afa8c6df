fn variants() -> Variants { Variants.parse("Murphy, Ó Murchú") }

fn sample() -> Entry {
  Entry { date: "1843-05-02", surname: "Ó Murchú", forename: "Seán", parish: "St. Mary's" }
}

test "a line has the key, and then the original spellings" {
  expect sample().line(variants()) == "MURPHY/STMARYS\t1843-05-02\tÓ Murchú\tSeán\tSt. Mary's\t\t"
}

test "whatever is accepted reads back as it was spelled" (name: Text, forename: Text, note: Text) {
  entry = Entry { date: "1843", surname: "{name}a", forename, parish: "b{name}", note }
  if "{name}{forename}{note}".chars.any(char => char.is_unsafe_to_print()) {
    expect entry.line(variants()) fails Refusal { .. }
  } else {
    expect Entry.from_line(entry.line(variants())) == entry
    expect Entry.from_row(entry.row()) == entry
  }
}

test "lines sort by surname group, then parish, then date" {
  rows: List<Text> = [
    "1850\tMurph\tZoe\tYoughal",
    "1840\tÓ Murchú\tZoe\tKil",
    "1840-02\tMurphy\tAnn\tKil",
    "1840-02-01\tMurphy\tAnn\tKIL",
    "1800\tMurphy\tAnn\tKilkee",
    "1700\tMurphy2\tAnn\tAthy",
  ]
  lines = rows.map(row => (Entry.from_row(row) else panic("that's a row")).line(variants()))
  expect lines.is_sorted()
}

test "a date is a real year, month or day" {
  expect ["1843", "1843-05", "1844-02-29"].all(date => is_date(date))
  entry = Entry { ..sample(), date: each("", "43", "1843-", "1843-5", "1843-13", "1843-02-29") }
  expect entry.line(variants()) fails Refusal { .. }
}

test "a row has four or five fields" {
  expect Entry.from_row(each("", "a\tb\tc", "a\tb\tc\td\te\tf")) is none
}
