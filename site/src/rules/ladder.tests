import ./helpers { Stroke, alphabet_of, painted, pairs_of, rules_of }
import ./tolerance { fit, moves }

fn condensed(rows: [Str], tolerance: Tolerance) -> Kerning {
  pairs = pairs_of(rows)
  grid = Grid(pairs, alphabet_of(pairs))
  climb(grid)[tolerance].draft(grid)
}

fn letters(classes: Classes) -> List<Text> { classes.list().map(class => class.letters.join(" ")) }

test "letters are grouped separately on each side" {
  kerning = condensed(["D O Oacute: A Aacute -30", "L: C O Oacute -20"], 0)
  expect letters(kerning.left) == ["D O Oacute"]
  expect letters(kerning.right) == ["A Aacute", "C O Oacute"]
  expect rules_of(kerning) == ["@D @A -30", "L @C -20"]
}

test "letters that nearly agree are joined once one value can serve both" {
  rows: List<Str> = ["V: a -70", "V: o -60", "W: a -60", "W: o -50", "T: a -100"]
  expect letters(condensed(rows, 4).left) == []
  expect letters(condensed(rows, 5).left) == ["V W"]
}

test "a letter that differs in one pair joins its class, with an exception" {
  kerning = condensed(["A Agrave: T -10", "A Agrave: V -20", "A Agrave: W -30", "A: Y -40"], 0)
  expect letters(kerning.left) == ["A Agrave"]
  expect rules_of(kerning) == ["@A T -10", "@A V -20", "@A W -30", "A Y -40"]
}

test "letters that only happen to share a pair stay apart" {
  expect letters(condensed(["P r: period -90", "P: A -70", "r: o -15"], 0).left) == []
}

test "no pair moves unless that saves a rule" {
  expect rules_of(condensed(["A: V -80", "T: o -43"], 40)) == ["A V -80", "T o -43"]
}

expect condensed([], 0) == Kerning {}

test "each step has as many rules as it says, and never more than there are pairs" (
  strokes: List<Stroke>,
  tolerance: Tolerance,
) {
  pairs = painted(strokes)
  grid = Grid(pairs, alphabet_of(pairs))
  step = climb(grid)[tolerance]
  kerning = fit(step.draft(grid), pairs, tolerance)
  expect kerning.rules.size == step.rule_count <= pairs.count((_, value) => value != 0)
  expect moves(pairs, kerning.expand(), beyond: tolerance) == []
}

test "a class doesn't take in a letter that's only near some of its members" {
  expect letters(condensed(["P: a -50", "Q: a -58", "R: a -42"], 4).left) == ["P Q"]
}
