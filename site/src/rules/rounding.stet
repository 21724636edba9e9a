// Rounds the rules to fives or tens, wherever the tolerance leaves room for that.
import json { Json }
import ./kerning { Kerning, Scope }
import ./pairs { Pairs, Units, distance, value_in }
import ./tolerance { Tolerance }

pub table Rounding | label: Str | step: Int {
  off              | "Off"      | 1
  fives            | "5"        | 5
  tens             | "10"       | 10
}

pub Rounding is Json

pub fn Rounding.is_round(self, value: Units) -> Bool { Int(value) % @step == 0 }

// The multiples on either side of a value, with the nearer first. Halfway goes away from zero.
fn Rounding.around(self, value: Units) -> (Int, Int) {
  inner = Int(value) / @step * @step
  outer = if value < 0 { inner - @step } else { inner + @step }
  if 2 * (value - inner).abs() < @step { (inner, outer) } else { (outer, inner) }
}

pub fn round(kerning: Kerning, wanted: Pairs, tolerance: Tolerance, rounding: Rounding) -> Kerning {
  var rounded = kerning
  for scope, value in kerning.rules {
    rounded.rules[scope] = round_rule(kerning, scope, value, wanted, tolerance, rounding)
  }

  rounded
}

// The grouping may have used up the tolerance on one side of a value, and left room on the other.
fn round_rule(
  kerning: Kerning,
  scope: Scope,
  value: Units,
  wanted: Pairs,
  tolerance: Tolerance,
  rounding: Rounding,
) -> Units {
  if rounding.is_round(value) { return value }

  served = kerning.pairs_in(scope)
    .filter(pair => kerning.deciding(pair) == some(scope))
    .map(pair => value_in(wanted, pair))
  (nearer, further) = rounding.around(value)
  if_it_suits(nearer, served, tolerance) else if_it_suits(further, served, tolerance) else value
}

fn if_it_suits(multiple: Int, served: [Units], tolerance: Tolerance) -> Units? {
  value = try Units.of(multiple)
  if served.all(it => distance(it, value) <= tolerance) { value } else { none }
}
