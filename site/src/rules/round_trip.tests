// Follows a list from its text to each export. What's proved only starts once the names are
// unified.
import ./alphabet { Alphabet }
import ./approval { Verdicts, condense }
import ./duplicates { settle }
import ./grid { Grid }
import ./helpers { exported }
import ./ladder { climb }
import ./names { unify }
import ./pairs { Pair, Pairs }
import ./reading { read_list }
import ./tolerance { moves }

// The pairs that a font would get from each export, at zero tolerance.
fn rebuilt(list: Str) -> List<Pairs> {
  naming = unify(read_list(list).entries, Set(), Set())
  (pairs, alphabet) = (settle(naming.entries, :latest, Pairs()), Alphabet.of(naming.names))
  grid = Grid(pairs, alphabet)
  condensed = condense(pairs, [], Verdicts(), climb(grid)[0].draft(grid), 0)
  exported(condensed, alphabet)
}

// A font's glyphs, many of which look alike.
table Glyph | called: Str {
  a         | "A"
  a_acute   | "Aacute"
  t         | "T"
  t_cedilla | "uni0162"
  t_named   | "Tcommaaccent"
  t_coded   | "uni021A"
  t_small   | "tcommaaccent.sc"
  low_t     | "t"
  low_named | "tcommaaccent"
  low_coded | "uni021B"
}

table Style | prefix: Str {
  bare      | ""
  editor    | "/"
  feature   | "\\"
}

type Tens = Int where -2 <= it <= 1
data Line { left: Glyph, right: Glyph, tens: Tens, style: Style }

test "a list in a font's own glyph names comes back whole in every export" (lines: List<Line>) {
  var list = "", listed = Pairs()
  for line in lines {
    (left, right, prefix) = (line.left.called, line.right.called, line.style.prefix)
    list.add("{prefix}{left} {prefix}{right} {10 * line.tens}\n")
    listed[Pair { left, right }] = 10 * line.tens
  }

  for pairs in rebuilt(list) { expect moves(listed, pairs) == [] }
}
