// Rounds the rules to fives or tens, wherever the tolerance leaves room for that.
import json { Json }
import ./kerning { Kerning, Scope }
import ./pairs { Pair, Pairs, Units, distance, value_in }
import ./tolerance { Tolerance }

pub table Rounding | label: Str | step: Int {
  off              | "Off"      | 1
  fives            | "5"        | 5
  tens             | "10"       | 10
}

pub Rounding is Json

pub fn Rounding.is_round(self, value: Units) -> Bool {
  claim result == is_multiple(value, self)

  Int(value) % @step == 0
}

// The multiples on either side of a value, with the nearer first. Halfway goes away from zero.
fn Rounding.around(self, value: Units) -> (Int, Int) {
  inner = Int(value) / @step * @step
  outer = if value < 0 { inner - @step } else { inner + @step }
  if 2 * (value - inner).abs() < @step { (inner, outer) } else { (outer, inner) }
}

spec fn is_multiple(value: Units, rounding: Rounding) -> Bool {
  match rounding {
    :off => true
    :fives => value % 5 == 0
    :tens => value % 10 == 0
  }
}

// Of two that are equally near, the one further from zero counts as nearer.
spec fn is_as_near(one: Units, other: Units, to: Units) -> Bool {
  distance(one, to) < distance(other, to)
    or (distance(one, to) == distance(other, to) and distance(one, 0) >= distance(other, 0))
}

// With this value, the rule would keep every pair that it decides within the tolerance.
spec fn has_room(
  kerning: Kerning,
  scope: Scope,
  value: Units,
  wanted: Pairs,
  tolerance: Tolerance,
) -> Bool {
  every pair: Pair {
    kerning.deciding(pair) != some(scope) or distance(value, value_in(wanted, pair)) <= tolerance
  }
}

// The rule has become the nearest multiple that there's room for. With none, it's as it was.
pub spec fn is_rounded(
  kerning: Kerning,
  scope: Scope,
  rounded: Units,
  wanted: Pairs,
  tolerance: Tolerance,
  rounding: Rounding,
) -> Bool {
  has_room(kerning, scope, rounded, wanted, tolerance)
    and (is_multiple(rounded, rounding) or rounded == kerning.rules[scope])
    and every other: Units {
      if is_multiple(other, rounding) and has_room(kerning, scope, other, wanted, tolerance) {
        is_multiple(rounded, rounding) and is_as_near(rounded, other, kerning.rules[scope])
      }
    }
}

pub fn round(kerning: Kerning, wanted: Pairs, tolerance: Tolerance, rounding: Rounding) -> Kerning {
  proved require every pair: Pair {
    distance(kerning.value(pair), value_in(wanted, pair)) <= tolerance
  }

  claim every pair: Pair {
    distance(result.value(pair), value_in(wanted, pair)) <= tolerance
  }

  claim every scope, value in result.rules {
    is_rounded(kerning, scope, value, wanted, tolerance, rounding)
  }

  claim every scope: Scope { result.rules.has(scope) == kerning.rules.has(scope) }
  claim identical(result.left, kerning.left) and identical(result.right, kerning.right)
  claim if rounding == :off { result == kerning }

  var rounded = kerning
  for scope, value in kerning.rules {
    invariant every done, it in rounded.rules {
      _rest.has(done) or is_rounded(kerning, done, it, wanted, tolerance, rounding)
    }

    rounded.rules[scope] = round_rule(kerning, scope, value, wanted, tolerance, rounding)
  }

  // Each pair is still decided by the same rule.
  prove every pair: Pair { rounded.deciding(pair) == kerning.deciding(pair) }

  rounded
}

// The grouping may have used up the tolerance on one side of a value, and left room on the other.
fn round_rule(
  kerning: Kerning,
  scope: Scope,
  value: Units,
  wanted: Pairs,
  tolerance: Tolerance,
  rounding: Rounding,
) -> Units {
  proved require kerning.rules.get(scope) == value
  proved require has_room(kerning, scope, value, wanted, tolerance)
  claim is_rounded(kerning, scope, result, wanted, tolerance, rounding)

  if rounding.is_round(value) { return value }

  served = kerning.pairs_in(scope)
    .filter(pair => kerning.deciding(pair) == some(scope))
    .map(pair => value_in(wanted, pair))
  (nearer, further) = rounding.around(value)
  if_it_suits(nearer, served, tolerance) else if_it_suits(further, served, tolerance) else value
}

fn if_it_suits(multiple: Int, served: [Units], tolerance: Tolerance) -> Units? {
  value = try Units.of(multiple)
  if served.all(it => distance(it, value) <= tolerance) { value } else { none }
}
