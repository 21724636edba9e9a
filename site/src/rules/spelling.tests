test "the spellings of a letter share one name" {
  spelling = each(
    "Á",
    "A\u{301}",
    "Aacute",
    "/Aacute",
    "\\Aacute",
    "uni00C1",
    "uni00410301",
    "u00C1",
    "U+00c1",
  )
  expect standard_name(spelling) == "Aacute"
}

expect standard_name("á.sc") == "aacute.sc"
expect standard_name("Ķ") == "Kcommaaccent" and standard_name("Kcedilla") == "Kcommaaccent"
expect standard_name("Ș") == "Scommaaccent" and standard_name("Ş") == "Scedilla"
expect standard_name("Ecircumflexgrave") == standard_name("Ề")
expect standard_name("Ж") == "uni0416" and standard_name("𝔸") == "u1D538"

expect [".", "/", "\\", "7", "’"].map(standard_name)
  == ["period", "slash", "backslash", "seven", "quoteright"]

// Letters that only look alike stay apart.
expect standard_name("\u{2126}") != standard_name("\u{3a9}")
expect standard_name("\u{212b}") != standard_name("Å")

// A name that isn't known is kept as it is.
expect standard_name("f_f_i") == "f_f_i" and standard_name("de-cy.alt") == "de-cy.alt"
expect standard_name("uniD800") == "uniD800" and text_of("uniD800") is none
expect ["", "12", "@A", "a<b", "ÁV"].all(spelling => standard_name(spelling) is none)

expect base_of("Aogonek") == "A" and base_of("aacute.sc") == "a.sc" and base_of("Lslash") == "L"
expect base_of("uni01FF") == "o"
expect base_of("uni0451") == "uni0435"
expect ["A", "AE", "f_i", "uni2260", "uniAC00"].all(name => base_of(name) is none)

test "every character has a name that a font can use, and that reads back" (c: Char) {
  name = standard_name("{c}") else panic("a character is always a letter")
  expect as_glyph_name(name) == name
  expect text_of(name) == "{c}"
}

test "every Latin letter has a standard name that reads back" {
  c = Char.of(u32(each(0x21..0x250))) else panic("these are all characters")
  expect text_of(standard_name("{c}") else "") == "{c}"
}

test "a standard name is its own standard name" (spelling: Text) {
  if standard_name(spelling) is some(name) { expect standard_name(name) == name }
}

type Form = typed | coded | named

data Built { base: Char, accents: List<Accent>, form: Form, is_alternate: Bool, has_slash: Bool }
  where accents.size <= 2

fn Built.text(self) -> Text {
  chars = [@base] + @accents.map(accent => accent.mark)
  stem = match @form {
    :typed => chars.map(c => "{c}").join("")
    :coded => "uni" + chars.map(c => Int(c).hex(4)).join("")
    :named => "{@base}" + @accents.map(accent => Text(accent.name)).join("")
  }

  "{if @has_slash { "/" } else { "" }}{stem}{if @is_alternate { ".sc" } else { "" }}"
}

// The proof that `unify` never gives a line to another letter stops at this.
fn expect_sound_name(spelling: Str) {
  name = standard_name(spelling) else return
  expect standard_name(name) == name and as_glyph_name(name) == name
}

test "an accented letter's standard name is its own standard name, however it's written" (
  built: Built,
) {
  expect_sound_name(built.text())
}

test "each letter with one accent, and each in the glyph list, has a standard name that's its own" {
  for base in "ABCDEFGHIJKLMNOPQRSTUVWXYZabcdefghijklmnopqrstuvwxyz".chars {
    for accent in Accent.all {
      (typed, named) = ("{base}{accent.mark}", "{base}{accent.name}")
      for spelling in [typed, named] { expect_sound_name(spelling) }

      // The glyph list has its own meaning for a few, such as Gcommaaccent, which is G's cedilla.
      expect standard_name(named) == standard_name(typed) or text_by_name.has(named)
    }
  }

  for name, _ in text_by_name { expect_sound_name(name) }
}

// The claim on where a suggested value comes from takes this for granted.
test "no plain letter is built on another" {
  for code in 0..0x1_0000 {
    letter = Char.of(u32(code)) else continue
    plain = base_of(standard_name("{letter}") else continue) else continue
    expect base_of(plain) is none
  }
}
