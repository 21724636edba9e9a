// Applies the fixes that the designer accepted, and states what holds of the final result.
import json { Json }
import ./kerning { Kerning }
import ./pairs { Pair, Pairs, Units, distance, value_in }
import ./tolerance { Move, Tolerance, fit }

pub type Verdict = accepted | rejected
pub Verdict is Json

// A verdict is on an exact change, so it lapses if either of its values is no longer the same.
pub type Verdicts = Map<Move, Verdict>

spec fn is_approved(verdicts: Verdicts, pair: Pair, from: Units, to: Units) -> Bool {
  verdicts.get(Move { pair, from, to }) == some(:accepted)
}

pub fn amend(settled: Pairs, fixes: [Move], verdicts: Verdicts) -> Pairs {
  claim every pair: Pair {
    value_in(result, pair) == value_in(settled, pair)
      or is_approved(verdicts, pair, value_in(settled, pair), value_in(result, pair))
  }

  var amended = settled
  for fix in fixes {
    if verdicts.get(fix) == some(:accepted) and fix.from == value_in(settled, fix.pair) {
      amended[fix.pair] = fix.to
    }
  }

  amended
}

// `expanded` is what the rules come to, pair by pair.
pub data Condensed { kerning: Kerning, expanded: Pairs }

// The draft can be anything at all, even one that was made for an earlier list.
pub fn condense(
  settled: Pairs,
  fixes: [Move],
  verdicts: Verdicts,
  draft: Kerning,
  tolerance: Tolerance,
) -> Condensed {
  claim every pair: Pair {
    value_in(result.expanded, pair) == result.kerning.value(pair)
  }

  // At zero tolerance every pair comes back exactly, including those that have no adjustment.
  claim if tolerance == 0 and verdicts.is_empty() {
    every pair: Pair { value_in(result.expanded, pair) == value_in(settled, pair) }
  }

  // A pair stays within the tolerance of its own value, or of one that was approved for it.
  claim every pair: Pair {
    distance(value_in(result.expanded, pair), value_in(settled, pair)) <= tolerance
      or any fix, verdict in verdicts {
        verdict == :accepted
          and fix.pair == pair
          and fix.from == value_in(settled, pair)
          and distance(value_in(result.expanded, pair), fix.to) <= tolerance
      }
  }

  kerning = fit(draft, amend(settled, fixes, verdicts), tolerance)
  Condensed { kerning, expanded: kerning.expand() }
}
