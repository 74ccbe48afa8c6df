test "case, accents, spaces and apostrophes don't count" {
  expect fold(each("O'Brien", "o brien", "Ó Brien", "O\u{301}’Brien", "OʼBrıen")) == "OBRIEN"
  expect fold("St. Mary's (No. 2)") == "STMARYSNO2"
}

test "a folded name has none of the characters that separate a line's parts" (name: Text) {
  expect fold(name).bytes.all(byte => byte >= '0')
}

test "every variant has its group's key" {
  variants = Variants.parse("\u{feff}# Munster\r\n\r\nMurphy, Murphey\r\nMURPHY, Ó Murchú\r\n")
  expect variants.key(each("Murphy", "murphey", "O Murchu")) == "MURPHY"
  expect variants.key("Murray") == "MURRAY"
  expect variants.key("?") fails Refusal { message: "the surname has no letters" }
}

test "a spelling can't be in two groups, or be empty" {
  expect Variants.parse("Kane, Keane\nCahan, keane") fails Refusal {
    message: "line 2 of the variants: keane is already a variant of KANE",
  }

  expect Variants.parse("Kane, Keane\nKeane, Kean") fails Refusal { .. }
  expect Variants.parse("Kane,,Keane") fails Refusal {
    message: "line 1 of the variants: a spelling has no letters",
  }
}

test "a tab that joins no spellings is accepted" {
  text = "\u{feff}# Clare\tand Kerry\r\n\t\n\tKane,\tKeane\t\r\n"
  expect supplied_text(text) == text and Variants.parse(text).key("Keane") == "KANE"
}

test "of the ASCII characters, a spelling holds only those of names, and a refusal says which" {
  allowed = "abcdefghijklmnopqrstuvwxyzABCDEFGHIJKLMNOPQRSTUVWXYZ0123456789 .-'`\""
  (before, after) = each(
    ("Ka", "ne"),
    ("Kane, Ó Cath", "áin, Keane"),
    ("Kane,", "Keane"),
    ("Kane", ", Keane"),
    ("Kane, Keane", " "),
    ("", "Kane"),
  )
  for code in 0..128 {
    char = Char(u8(code))
    text = "# Clare\n\n{before}{char}{after}\nRyan\n"
    is_at_end = before is "" | "Kane," or after is " " | ", Keane"
    is_layout = char is ',' | '\n' or (char == '\t' and is_at_end) or (char == '#' and before == "")
    if allowed.has(u8(code)) or is_layout {
      expect supplied_text(text) == text
    } else {
      message = supplied_text(text) catch refusal { refusal.message }
      shown = if char.is_unsafe_to_print() { "U+{code.hex(4).upper_ascii()}" } else { "\"{char}\"" }
      expect message.starts_with("line 3 of the variants: ") and message.contains(shown)
    }
  }
}

test "a comment may hold any punctuation, and a spelling any that's beyond ASCII" {
  text = " \t# Clare; see p. 3 / p. 4 (Doon)\nO’Brien, Ó Briain – «Brien»\nRyan\n"
  expect supplied_text(text) == text
}
