test "case, accents, spaces and apostrophes don't count" {
  expect fold(each("O'Brien", "o brien", "Ó Brien", "O\u{301}’Brien", "OʼBrıen")) == "OBRIEN"
  expect fold("St. Mary's (No. 2)") == "STMARYSNO2"
}

test "a folded name has none of the characters that separate a line's parts" (name: Text) {
  expect fold(name).bytes.all(byte => byte >= '0')
}

test "every variant has its group's key" {
  variants = Variants.parse("\u{feff}# Munster\r\n\r\nMurphy, Murphey\r\nMURPHY, Ó Murchú\r\n")
  expect variants.key(each("Murphy", "murphey", "O Murchu")) == "MURPHY"
  expect variants.key("Murray") == "MURRAY"
  expect variants.key("?") fails Refusal { message: "the surname has no letters" }
}

test "a spelling can't be in two groups, or be empty" {
  expect Variants.parse("Kane, Keane\nCahan, keane") fails Refusal {
    message: "line 2 of the variants: keane is already a variant of KANE",
  }

  expect Variants.parse("Kane, Keane\nKeane, Kean") fails Refusal { .. }
  expect Variants.parse("Kane,,Keane") fails Refusal {
    message: "line 1 of the variants: a spelling has no letters",
  }
}

test "a tab that joins no spellings is accepted" {
  text = "\u{feff}# Clare\tand Kerry\r\n\t\n\tKane,\tKeane\t\r\n"
  expect supplied_text(text) == text and Variants.parse(text).key("Keane") == "KANE"
}
