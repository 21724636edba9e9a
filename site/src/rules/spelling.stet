// The ways to spell a letter. Á, Aacute, /Aacute, uni00C1 and U+00C1 all mean the same one.
import unicode
import ./glyph_list { Accent, base_by_text, name_by_text, text_by_name }

const name_bytes = ascii_set_where(c => c is 'a'..='z' | 'A'..='Z' | '0'..='9' | '_' | '.' | '-')

// The one name that all the spellings of a letter share, or none if this can't be a letter.
pub fn standard_name(spelling: Str) -> Text? {
  (stem, suffix) = split_suffix(without_slash(spelling))
  if text_of_stem(stem) is some(text) { return name_of_text(text) + suffix }
  if is_glyph_name(stem) { stem + suffix } else { none }
}

// The spelling as a name that a font could have, if it's one. A lone _ is taken as a character.
pub fn as_glyph_name(spelling: Str) -> Str? {
  name = without_slash(spelling)
  if is_glyph_name(name) and name != "_" and name != "." { name } else { none }
}

// Taking off a spelling's slash leaves it the same letter.
pub proof fn glyph_name_is_the_same_letter(spelling: Str, glyph: Str) {
  require as_glyph_name(spelling) == glyph

  claim standard_name(spelling) is not none and standard_name(glyph) == standard_name(spelling)

  prove without_slash(glyph) == glyph
}

// What to type to get a glyph, if that's known. An alternate such as a.sc gives its letter's text.
pub fn text_of(name: Str) -> Text? { text_of_stem(split_suffix(name).0) }

// The standard name of an accented letter without its accents, or none for any other glyph.
pub fn base_of(name: Str) -> Text? {
  (stem, suffix) = split_suffix(name)
  text = try text_of_stem(stem)
  if base_by_text.get(text) is some(base) { return base + suffix }

  chars = unicode.nfd(text).chars.list()
  is_accented = chars.size > 1
    and unicode.is_letter(chars[0])
    and chars[1..].all(c => unicode.mark_category(c) is not none)
  if not is_accented { return none }

  // Without its acute, ǿ is still ø.
  bare = "{chars[0]}"
  name_of_text(base_by_text.get(bare) else bare) + suffix
}

// Splits a.sc into a and .sc.
pub fn split_suffix(name: Str) -> (Str, Str) {
  dot = name.find('.') else return (name, "")
  if dot > 0 and is_made_for_names(name[dot..]) { (name[..dot], name[dot..]) } else { (name, "") }
}

pub fn is_made_for_names(text: Str) -> Bool { text.bytes.all(byte => name_bytes.has(byte)) }

fn is_glyph_name(name: Str) -> Bool {
  name.size > 0 and name[0] is not '0'..='9' | '-' and is_made_for_names(name)
}

// Font editors write /Aacute, and feature files may write \Aacute.
fn without_slash(spelling: Str) -> Str {
  if spelling.size > 1 and spelling[0] is '/' | '\\' { spelling[1..] } else { spelling }
}

fn text_of_stem(stem: Str) -> Text? {
  if text_by_name.get(stem) is some(text) { return text }
  text = if unicode.grapheme_count(stem) == 1 {
    Text(stem)
  } else {
    from_code(stem) else try from_accent_names(stem)
  }

  // A single character is left alone, or the ohm sign would become an omega.
  if text.char_count() == 1 { text } else { unicode.nfc(text) }
}

// Reads uni00C1, which may go on with more characters, or u00C1 or U+00C1.
fn from_code(stem: Str) -> Text? {
  if stem.strip_prefix("uni") is some(digits) {
    if digits.is_empty() or digits.size % 4 != 0 { return none }
    var text = ""
    for code in digits.bytes.chunks(4) { text.push_char(try char_at_code(code)) }
    return text
  }

  digits = stem.strip_prefix("U+") else stem.strip_prefix("u+") else try stem.strip_prefix("u")
  if 4 <= digits.size <= 6 { "{try char_at_code(digits)}" } else { none }
}

fn char_at_code(digits: [u8]) -> Char? { Char.of(try u32.of(try digits.parse_digits(16))) }

// Reads a name such as Aacute or Ecircumflexgrave.
fn from_accent_names(stem: Str) -> Text? {
  if stem.size < 2 or stem[0] is not 'a'..='z' | 'A'..='Z' { return none }

  var text = Text(stem[..1]), rest = stem[1..]
  while not rest.is_empty() {
    accent = try Accent.all.first_where(accent => rest.starts_with(accent.name))
    text.push_char(accent.mark)
    rest = rest[accent.name.size..]
  }

  text
}

fn name_of_text(text: Str) -> Text {
  if name_by_text.get(text) is some(name) { return name }
  if is_plain_letter(text) { return text }

  if unicode.nfd(text).chars.list() is [letter, mark]
      and is_plain_letter("{letter}")
      and Accent.all.first_where(accent => accent.mark == mark) is some(accent) {
    name = "{letter}{accent.name}"
    if text_of_stem(name) == text { return name }
  }

  codes = text.chars.list().map(c => Int(c).hex(4).upper_ascii())
  if codes.all(code => code.size == 4) { "uni" + codes.join("") } else { "u" + codes.join("_u") }
}

fn is_plain_letter(text: Str) -> Bool { text.size == 1 and text[0] is 'a'..='z' | 'A'..='Z' }
