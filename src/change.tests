fn john() -> Entry {
  Entry { date: "1843", surname: "Kane", forename: "John", parish: "Doon" }
}

test "a row gives every field, and reads back with or without its last note" {
  joan = Entry { ..john(), forename: "Joan" }
  (change, row) = each(
    (Change { entry: john() }, "withdraw\t1843\tKane\tJohn\tDoon\t"),
    (
      Change { entry: john(), corrected: joan },
      "correct\t1843\tKane\tJohn\tDoon\t\t1843\tKane\tJoan\tDoon\t",
    ),
  )
  expect change.row() == row
  expect Change.from_row(row) == change and Change.from_row(row.trim_suffix("\t")) == change
}

test "a row is a known word, and just the fields that go with it" {
  word = each("withdraw", "correct", "Withdraw", "add", "")
  count = each(0..=12)
  is_row = (word == "withdraw" and count is 4 | 5) or (word == "correct" and count is 9 | 10)
  expect (Change.from_row("{word}{"\tx".repeat(count)}") is not none) == is_row
}

test "any change without a tab in a field reads back" (change: Change) {
  if change.row().count("\t") == if change.corrected is none { 5 } else { 10 } {
    expect Change.from_row(change.row()) == change
  }
}
