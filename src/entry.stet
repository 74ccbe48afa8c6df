// A baptism, and its two forms as text. A *row* is its fields with tabs between them, as people
// import and export it. A *line* is how the index holds it: a key, and then the row.
import time
import ./names { Variants }
import ./problems { Refusal }

// Each field is kept exactly as it was given.
pub data Entry { date: Text, surname: Text, forename: Text, parish: Text, note: Text = "" }

pub fn Entry.without_note(self) -> Entry { Entry { ..self, note: "" } }

pub fn Entry.row(self) -> Text { "{@date}\t{@surname}\t{@forename}\t{@parish}\t{@note}" }

pub fn Entry.from_row(row: Str) -> Entry? {
  match row.split('\t').list() {
    [date, surname, forename, parish] => Entry { date, surname, forename, parish }
    [date, surname, forename, parish, note] => Entry { date, surname, forename, parish, note }
    else => none
  }
}

// Returns the entry's line, or refuses an entry that can't be filed. Lines sort by their bytes,
// which is by surname group, then parish and then date, since "/" and a tab come before anything in
// a key. The last tab keeps a note's own spaces apart from the padding that follows it in the file.
pub fn Entry.line(self, variants: Variants) -> Text {
  // The line ends with every field, just as it was given.
  claim if succeeds {
    result.ends_with("\t{@date}\t{@surname}\t{@forename}\t{@parish}\t{@note}\t")
  }

  if not is_date(@date) {
    fail Refusal { message: "the date has to be a real one, as YYYY, YYYY-MM or YYYY-MM-DD" }
  }

  if not (is_plain(@surname) and is_plain(@forename) and is_plain(@parish) and is_plain(@note)) {
    fail Refusal { message: "a field has a tab, a line break or another control character" }
  }

  "{parish_prefix(variants, @surname, @parish)}{@row()}\t"
}

pub fn Entry.from_line(line: Str) -> Entry? {
  (_, row) = (try line.strip_suffix("\t")).cut('\t')
  Entry.from_row(try row)
}

// How the lines of this surname's group begin.
pub fn surname_prefix(variants: Variants, surname: Str) -> Text { "{variants.key(surname)}/" }

// How the lines of this surname's group in one parish begin.
pub fn parish_prefix(variants: Variants, surname: Str, parish: Str) -> Text {
  "{surname_prefix(variants, surname)}{names.fold_required(parish, "the parish")}\t"
}

// A worn register may only give the year or the month.
fn is_date(text: Str) -> Bool {
  ["", "-01", "-01-01"].any(missing => time.Date.parse("{text}{missing}") is not none)
}

fn is_plain(field: Str) -> Bool { not field.chars.any(char => char.is_unsafe_to_print()) }
