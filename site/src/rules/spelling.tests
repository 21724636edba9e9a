test "the spellings of a letter share one name" {
  spelling = each(
    "Á",
    "A\u{301}",
    "Aacute",
    "/Aacute",
    "\\Aacute",
    "uni00C1",
    "uni00410301",
    "u00C1",
    "U+00c1",
  )
  expect standard_name(spelling) == "Aacute"
}

expect standard_name("á.sc") == "aacute.sc"
expect standard_name("Ķ") == "Kcommaaccent" and standard_name("Kcedilla") == "Kcommaaccent"
expect standard_name("Ș") == "Scommaaccent" and standard_name("Ş") == "Scedilla"
expect standard_name("Ecircumflexgrave") == standard_name("Ề")
expect standard_name("Ж") == "uni0416" and standard_name("𝔸") == "u1D538"

expect [".", "/", "\\", "7", "’"].map(standard_name)
  == ["period", "slash", "backslash", "seven", "quoteright"]

// Letters that only look alike stay apart.
expect standard_name("\u{2126}") != standard_name("\u{3a9}")
expect standard_name("\u{212b}") != standard_name("Å")

// A name that isn't known is kept as it is.
expect standard_name("f_f_i") == "f_f_i" and standard_name("de-cy.alt") == "de-cy.alt"
expect standard_name("uniD800") == "uniD800" and text_of("uniD800") is none
expect ["", "12", "@A", "a<b", "ÁV"].all(spelling => standard_name(spelling) is none)

expect base_of("Aogonek") == "A" and base_of("aacute.sc") == "a.sc" and base_of("Lslash") == "L"
expect base_of("uni01FF") == "o"
expect base_of("uni0451") == "uni0435"
expect ["A", "AE", "f_i", "uni2260", "uniAC00"].all(name => base_of(name) is none)

test "every character has a name that a font can use, and that reads back" (c: Char) {
  name = standard_name("{c}") else panic("a character is always a letter")
  expect as_glyph_name(name) == name
  expect text_of(name) == "{c}"
}

test "so does every Latin letter" {
  c = Char.of(u32(each(0x21..0x250))) else panic("these are all characters")
  expect text_of(standard_name("{c}") else "") == "{c}"
}

test "a standard name is its own standard name" (spelling: Text) {
  if standard_name(spelling) is some(name) { expect standard_name(name) == name }
}
