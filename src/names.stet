// Turns the many spellings of a name into the one key that it's filed under.
import unicode
import ./problems { Refusal }

// Keeps a name's letters and digits, in capitals and without accents, so that "Ó Briain" and
// "o'briain" are both OBRIAIN.
pub fn fold(name: Str) -> Text {
  var folded = ""
  for char in unicode.upper(unicode.nfkd(name)).chars {
    if is_kept(char) { folded.push_char(char) }
  }

  folded
}

// Unicode counts some apostrophes as modifier letters, so those are left out.
fn is_kept(char: Char) -> Bool {
  unicode.category(char) is :uppercase_letter | :lowercase_letter | :other_letter | :decimal_number
}

// Folds a name that has to give a key. `what` says which name it is, for the refusal.
pub fn fold_required(name: Str, what: Str) -> Text {
  folded = fold(name)
  if folded.is_empty() { fail Refusal { message: "{what} has no letters" } }
  folded
}

// Returns the text of the variants that are supplied for a new index, or refuses it. `parse`
// can't be this strict, since an index that exists has to go on reading its variants as it did.
pub fn supplied_text(bytes: [u8]) -> Text {
  text = bytes.utf8() else fail Refusal { message: "the variants aren't UTF-8" }
  for index, line in lines_of(text) {
    if not is_comment(line) and stray_character(line) is some(char) {
      fail refusal_at(index, "a spelling can't hold {describe(char)}")
    }

    if line.chars.any(char => char != '\t' and char.is_unsafe_to_print()) {
      fail refusal_at(index, "it has a control character, such as a tab in place of a comma")
    }
  }

  text
}

// The ASCII characters that names aren't written with. Folding would drop one that was meant to
// separate two spellings, and so run them together.
const strays = ascii_set_where(c => not (c.is_letter() or c.is_digit() or " .-'`\"".has(c)))

// Returns the first of those in a group's spellings. A tab is harmless at either end of one.
fn stray_character(line: Str) -> Char? {
  for padded in line.split(',') {
    spelling = padded.trim_chars(ascii_set(" \t")).bytes
    if spelling.find_in(strays) is some(at) { return Char(spelling[at]) }
  }

  none
}

fn describe(char: Char) -> Text {
  if not char.is_unsafe_to_print() { return "\"{char}\"" }
  "a control character (U+{Int(char).hex(4).upper_ascii()}), such as a tab in place of a comma"
}

fn lines_of(text: Str) -> List<Str> { text.trim_prefix("\u{feff}").lines() }

fn is_comment(line: Str) -> Bool { line.trim_start().starts_with("#") }

fn refusal_at(index: Size, why: Str) -> Refusal {
  Refusal { message: "line {index + 1} of the variants: {why}" }
}

// Maps each supplied spelling, folded, to its group's key.
pub type Variants { keys: Map<Text, Text> }

// Reads a group from each line, such as "Murphy, Murphey, Ó Murchú". The first spelling gives the
// key. Blank lines and those that begin with # are skipped.
pub fn Variants.parse(text: Str) -> Variants {
  // No spelling that's listed is left out of its group, whatever the later lines say.
  claim if succeeds {
    every line in lines_of(text) {
      line.is_blank() or is_comment(line) or result.has_group(line)
    }
  }

  var variants = Variants { keys: Map() }
  for index, line in lines_of(text) {
    invariant every earlier in lines_of(text)[..index] {
      earlier.is_blank() or is_comment(earlier) or variants.has_group(earlier)
    }

    if line.is_blank() or is_comment(line) { continue }
    variants.add_group(line) catch refusal { fail refusal_at(index, refusal.message) }
  }

  variants
}

// Every spelling on the line has the key of the first.
spec fn Variants.has_group(self, line: Str) -> Bool {
  opaque
  every spelling in line.split(',').list() { @keys.get(fold(spelling)) == fold(line.cut(',').0) }
}

fn Variants.add_group(edit self, line: Str) {
  claim if succeeds { @has_group(line) }
  claim every folded, key in old @keys { @keys.get(folded) == key }
  claim every other: Text {
    if (old self).has_group(other) { @has_group(other) }
  }

  key = fold(line.cut(',').0)
  for spelling in line.split(',') {
    invariant every listed in line.split(',').list() {
      _rest.remaining().has(listed) or @keys.get(fold(listed)) == key
    }

    known_key = @keys.get_or_insert(fold_required(spelling, "a spelling"), key)
    if known_key != key {
      fail Refusal { message: "{spelling.trim()} is already a variant of {known_key}" }
    }
  }
}

// A surname that's in no group is a group of its own.
pub fn Variants.key(self, surname: Str) -> Text {
  // A surname that folds as any spelling of a group does gets that group's key.
  claim every line: Text {
    every spelling in line.split(',').list() {
      if succeeds and @has_group(line) and fold(surname) == fold(spelling) {
        result == fold(line.cut(',').0)
      }
    }
  }

  folded = fold_required(surname, "the surname")
  if @keys.get(folded) is some(key) { key } else { folded }
}
