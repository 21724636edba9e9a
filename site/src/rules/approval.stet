// Applies the fixes that the designer accepted, and states what holds of the final result.
import json { Json }
import ./kerning { Kerning, Scope }
import ./pairs { Pair, Pairs, Units, distance, value_in }
import ./rounding { Rounding, is_rounded, round }
import ./tolerance { Tolerance, fit }

// A suggested change. A zero that's written out is told from a pair that's missing, since approving
// the one says nothing about the other.
pub data Fix { pair: Pair, from: Units, to: Units, is_written_zero: Bool = false }
pub Fix is Json

pub type Verdict = accepted | rejected
pub Verdict is Json

// A verdict is on an exact change, so it lapses if any part of that is no longer the same.
pub type Verdicts = Map<Fix, Verdict>

// The fix was accepted, and its pair is still as it was then.
spec fn is_approved(fix: Fix, settled: Pairs, verdicts: Verdicts) -> Bool {
  verdicts.get(fix) == some(:accepted)
    and fix.from == value_in(settled, fix.pair)
    and fix.is_written_zero == (settled.get(fix.pair) == some(0))
}

// A pair should have the value of a fix that's suggested and approved for it. Only a pair with no
// such fix should have its own.
spec fn is_wanted(
  pair: Pair,
  value: Units,
  settled: Pairs,
  fixes: [Fix],
  verdicts: Verdicts,
) -> Bool {
  if any fix in fixes { fix.pair == pair and is_approved(fix, settled, verdicts) } {
    any fix in fixes {
      fix.pair == pair and is_approved(fix, settled, verdicts) and fix.to == value
    }
  } else {
    value == value_in(settled, pair)
  }
}

pub fn amend(settled: Pairs, fixes: [Fix], verdicts: Verdicts) -> Pairs {
  claim every pair: Pair {
    is_wanted(pair, value_in(result, pair), settled, fixes, verdicts)
  }

  var amended = settled
  for fix in fixes {
    is_current = fix.from == value_in(settled, fix.pair)
      and fix.is_written_zero == (settled.get(fix.pair) == some(0))
    if is_current and verdicts.get(fix) == some(:accepted) { amended[fix.pair] = fix.to }
  }

  amended
}

// `expanded` is what the rules come to, pair by pair.
pub data Condensed { kerning: Kerning, expanded: Pairs }

// The draft can be anything at all, even one that was made for an earlier list.
pub fn condense(
  settled: Pairs,
  fixes: [Fix],
  verdicts: Verdicts,
  draft: Kerning,
  tolerance: Tolerance,
  rounding: Rounding = :off,
) -> Condensed {
  claim every pair: Pair {
    value_in(result.expanded, pair) == result.kerning.value(pair)
  }

  // Keeping the tolerance takes only exceptions, and never a change to a class.
  claim identical(result.kerning.left, draft.left) and identical(result.kerning.right, draft.right)

  // At zero tolerance every pair comes back exactly, including those that have no adjustment.
  claim if tolerance == 0 and verdicts.is_empty() {
    every pair: Pair { value_in(result.expanded, pair) == value_in(settled, pair) }
  }

  // A pair stays within the tolerance of its own value, or of one that was approved for it.
  claim every pair: Pair {
    distance(value_in(result.expanded, pair), value_in(settled, pair)) <= tolerance
      or any fix, verdict in verdicts {
        verdict == :accepted
          and fix.pair == pair
          and fix.from == value_in(settled, pair)
          and distance(value_in(result.expanded, pair), fix.to) <= tolerance
      }
  }

  // An approved fix is never ignored. Had its pair several, one of them would be applied.
  claim every fix in fixes {
    if is_approved(fix, settled, verdicts) {
      any applied in fixes {
        applied.pair == fix.pair
          and is_approved(applied, settled, verdicts)
          and distance(value_in(result.expanded, fix.pair), applied.to) <= tolerance
      }
    }
  }

  // An approval counts for nothing once its fix is no longer suggested.
  claim every pair: Pair {
    distance(value_in(result.expanded, pair), value_in(settled, pair)) <= tolerance
      or any fix in fixes { fix.pair == pair and is_approved(fix, settled, verdicts) }
  }

  // Rounding keeps the same rules, and gives each the nearest multiple that the tolerance allows.
  spec amended = amend(settled, fixes, verdicts)
  spec unrounded = fit(draft, amended, tolerance)
  claim every scope: Scope {
    result.kerning.rules.has(scope) == unrounded.rules.has(scope)
  }

  claim every scope, value in result.kerning.rules {
    is_rounded(unrounded, scope, value, amended, tolerance, rounding)
  }

  claim if rounding == :off { result.kerning == unrounded }

  wanted = amend(settled, fixes, verdicts)
  kerning = round(fit(draft, wanted, tolerance), wanted, tolerance, rounding)
  Condensed { kerning, expanded: kerning.expand() }
}
