// Holds a proposed set of classes and rules to the tolerance. The grouping is free to guess, since
// whatever it gets wrong is put right here by an exception.
import ./kerning { Kerning }
import ./pairs { Pair, Pairs, Units, distance, value_in }

pub const max_tolerance = 40

pub type Tolerance = Int where 0 <= it <= max_tolerance

pub data Move { pair: Pair, from: Units, to: Units }

// The pairs that differ by more than the tolerance, including those that only one side lists.
pub fn moves(before: Pairs, after: Pairs, beyond: Tolerance = 0) -> List<Move> {
  claim every move in result {
    move.from == value_in(before, move.pair)
      and move.to == value_in(after, move.pair)
      and distance(move.from, move.to) > beyond
  }

  claim every pair: Pair {
    distance(value_in(before, pair), value_in(after, pair)) <= beyond
      or result.has(move_of(pair, before, after))
  }

  either = before.keys() + after.keys().filter(pair => not before.has(pair))
  either
    .map(pair => move_of(pair, before, after))
    .filter(move => distance(move.from, move.to) > beyond)
}

fn move_of(pair: Pair, before: Pairs, after: Pairs) -> Move {
  Move { pair, from: value_in(before, pair), to: value_in(after, pair) }
}

// Adds an exception for each pair that the draft would move too far.
pub fn fit(draft: Kerning, wanted: Pairs, tolerance: Tolerance) -> Kerning {
  claim every pair: Pair {
    distance(result.value(pair), value_in(wanted, pair)) <= tolerance
  }

  claim identical(result.left, draft.left) and identical(result.right, draft.right)

  misfits = moves(wanted, draft.expand(), beyond: tolerance)
  var fitted = draft
  for at, move in misfits {
    invariant every pair: Pair {
      fitted.value(pair) == draft.value(pair) or fitted.value(pair) == value_in(wanted, pair)
    }

    invariant every done in misfits[..at] { fitted.value(done.pair) == value_in(wanted, done.pair) }

    fitted.add_exception(move.pair, move.from)
  }

  fitted
}
