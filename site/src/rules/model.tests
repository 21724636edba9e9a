// A slow, plain version of the Names and Duplicates stages, written from README.md. It shares no
// code with them, and its table says by hand what each spelling means.
import ./duplicates { Policy }
import ./glyph_list { Twins }
import ./pairs { Pair, Pairs, Units }

// `glyph` is empty for a spelling that no font could have as a name.
pub table Spelled | written: Str   | letter: Str       | glyph: Str {
  a               | "A"            | "A"               | "A"
  a_coded         | "uni0041"      | "A"               | "uni0041"
  acute           | "Aacute"       | "Aacute"          | "Aacute"
  acute_slash     | "/Aacute"      | "Aacute"          | "Aacute"
  acute_coded     | "uni00C1"      | "Aacute"          | "uni00C1"
  acute_short     | "\\u00C1"      | "Aacute"          | "u00C1"
  acute_typed     | "Á"            | "Aacute"          | ""
  acute_combining | "A\u{301}"     | "Aacute"          | ""
  grave_typed     | "À"            | "Agrave"          | ""
  t               | "T"            | "T"               | "T"
  t_named         | "Tcommaaccent" | "Tcommaaccent"    | "Tcommaaccent"
  t_coded         | "/uni021A"     | "Tcommaaccent"    | "uni021A"
  t_short         | "u021A"        | "Tcommaaccent"    | "u021A"
  t_typed         | "Ț"            | "Tcommaaccent"    | ""
  t_cedilla       | "Ţ"            | "Tcedilla"        | ""
  low_t           | "t"            | "t"               | "t"
  low_named       | "tcommaaccent" | "tcommaaccent"    | "tcommaaccent"
  low_coded       | "uni021B"      | "tcommaaccent"    | "uni021B"
  low_number      | "U+021B"       | "tcommaaccent"    | ""
  small_coded     | "uni021B.sc"   | "tcommaaccent.sc" | "uni021B.sc"
  small_typed     | "ț.sc"         | "tcommaaccent.sc" | ""
  cyrillic        | "Ж"            | "uni0416"         | ""
  less            | "<"            | "less"            | ""
  keyword         | "mark"         | "mark"            | "mark"
}

pub data Line { left: Spelled, right: Spelled, value: Units }

// The name that a spelling should be exported under.
pub fn name_for(
  spelled: Spelled,
  lines: [Line],
  kept_apart: Set<Text>,
  joined: Set<Twins>,
) -> Text {
  glyphs = lines
    .flat_map(line => [line.left, line.right])
    .filter(it => it.letter == spelled.letter and it.glyph != "")
    .map(it => Text(it.glyph))

  var apart = glyphs.filter(glyph => kept_apart.has(glyph)), usual: Text? = none
  for (twins, named, coded) in [
    (Twins.capital, "Tcommaaccent", "uni021A"),
    (Twins.lowercase, "tcommaaccent", "uni021B"),
  ] {
    if not (glyphs.has(named) and glyphs.has(coded)) { continue }
    apart.retain(glyph => glyph != named and glyph != coded)
    if not joined.has(twins) {
      apart.append([named, coded])
      usual = coded
    }
  }

  if apart.has(spelled.glyph) { return spelled.glyph }
  usual
    else most_used(glyphs.filter(glyph => not apart.has(glyph)))
    else most_used(glyphs)
    else spelled.letter
}

// On a tie, it's the one that's listed first.
fn most_used(glyphs: [Text]) -> Text? {
  glyphs.first_where(
    glyph => glyphs.all(other => glyphs.count(it => it == other) <= glyphs.count(it => it == glyph))
  )
}

// The value that each pair should be left with.
pub fn values_for(listed: [(Pair, Units)], policy: Policy, choices: Pairs) -> Pairs {
  var pairs = Pairs()
  for (pair, _) in listed {
    values = listed.filter(it => it.0 == pair).map(it => it.1)
    commonest = values.filter(
      value => values.all(
        other => values.count(it => it == other) <= values.count(it => it == value)
      )
    )

    pairs[pair] = if choices.get(pair) is some(chosen) and values.has(chosen) {
      chosen
    } else {
      match policy {
        :latest => values[values.size - 1]
        :earliest => values[0]
        :commonest => commonest[commonest.size - 1]
      }
    }
  }

  pairs
}
