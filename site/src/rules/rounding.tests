import ./alphabet { Alphabet }
import ./approval { Verdicts, condense }
import ./drafting
import ./grid { Grid }
import ./helpers {
  Stroke, alphabet_of, classes_of, exported, painted, pairs_of, places_of, rules_of,
}
import ./ladder { climb }
import ./pairs { Pair }
import ./tolerance { moves }

// The rules for these rows, with A, Aacute and Agrave in a class.
fn rules(rows: [Str], tolerance: Tolerance, rounding: Rounding) -> List<Text> {
  pairs = pairs_of(rows)
  left = classes_of(["A Aacute Agrave"])
  draft = drafting.draft(Grid(pairs, alphabet_of(pairs)), left, classes_of([]), tolerance)
  rules_of(condense(pairs, [], Verdicts(), draft, tolerance, rounding: rounding).kerning)
}

fn single(value: Units, tolerance: Tolerance, rounding: Rounding) -> Units {
  pairs = pairs_of(["T: o {value}"])
  condense(pairs, [], Verdicts(), Kerning {}, tolerance, rounding: rounding).kerning
    .value(Pair { left: "T", right: "o" })
}

test "a value goes to the nearest multiple, and halfway goes away from zero" {
  values: List<Units> = [-78, -75, -73, -72, -70, 22, 23, 25]
  expect values.map(value => single(value, 10, :off)) == values
  expect values.map(value => single(value, 10, :fives)) == [-80, -75, -75, -70, -70, 20, 25, 25]
  expect values.map(value => single(value, 10, :tens)) == [-80, -80, -70, -70, -70, 20, 20, 30]
}

test "a value is rounded only as far as the tolerance allows" {
  expect [0, 1, 2].map(tolerance => single(-73, tolerance, :fives)) == [-73, -73, -75]
  expect [0, 2, 3].map(tolerance => single(-73, tolerance, :tens)) == [-73, -73, -70]
}

test "the largest values stay within what a font can store" {
  expect single(32_767, 7, :tens) == 32_760 and single(32_767, 6, :tens) == 32_767
  expect single(-32_768, 3, :fives) == -32_765 and single(-32_768, 2, :fives) == -32_768
}

test "a class takes the multiple on its other side if the nearest is too far from a pair" {
  rows: List<Str> = ["A Aacute: V -80", "Agrave: V -68"]
  expect rules(rows, 10, :off) == ["@A V -78"] and rules(rows, 10, :fives) == ["@A V -75"]
  expect rules(rows, 10, :tens) == ["@A V -70"]
}

test "a class stays as it is if no multiple is near enough to all its pairs" {
  rows: List<Str> = ["A Aacute: V -86", "Agrave: V -66"]
  expect rules(rows, 10, each(Rounding.fives, Rounding.tens)) == ["@A V -76"]
}

test "a pair with no adjustment holds its class back too" {
  rows: List<Str> = ["A Aacute: V -16", "Agrave: W -50"]
  expect rules(rows, 9, :off) == ["@A V -9", "Agrave W -50"]
  expect rules(rows, 9, :tens) == ["@A V -9", "Agrave W -50"]
}

test "a pair that has an exception doesn't hold its class back" {
  expect rules(["A Aacute: V -78", "Agrave: V -33"], 5, :tens) == ["@A V -80", "Agrave V -30"]
}

// Tries every multiple, outward from the value, on the pairs that the rule decides.
fn model(exact: Kerning, scope: Scope, pairs: Pairs, tolerance: Tolerance, step: Int) -> Int {
  value = Int(exact.rules[scope])
  decided = exact.expand().keys().filter(pair => exact.deciding(pair) == some(scope))
  List
      .filled_by(81, at => (at - 40) * step)
      .sorted_by(it => ((it - value).abs(), -it.abs()))
      .first_where(it => decided.all(pair => (it - value_in(pairs, pair)).abs() <= tolerance))
    else value
}

type Narrow = Int where 0 <= it <= 12

test "each rule gets the nearest multiple that keeps the tolerance, in every export" (
  strokes: List<Stroke>,
  tolerance: Narrow,
  is_tens: Bool,
  has_own_class: Bool,
) {
  set_time_limit(2m)
  (rounding, step) = if is_tens { (Rounding.tens, 10) } else { (Rounding.fives, 5) }
  pairs = painted(strokes)
  places = places_of(if has_own_class { ["mine: A V o"] } else { [] })
  grid = Grid(pairs, alphabet_of(pairs), left: places)
  draft = climb(grid)[tolerance].draft(grid)
  exact = condense(pairs, [], Verdicts(), draft, tolerance).kerning
  rounded = condense(pairs, [], Verdicts(), draft, tolerance, rounding: rounding)

  expect rounded.kerning.rules.keys() == exact.rules.keys()
  for scope, value in rounded.kerning.rules {
    expect value == model(exact, scope, pairs, tolerance, step)
  }

  for export in exported(rounded, pairs, Alphabet.of(helpers.names)) {
    expect moves(rounded.expanded, export) == [] and moves(pairs, export, beyond: tolerance) == []
  }
}
