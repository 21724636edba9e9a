import ./alphabet { Alphabet }
import ./approval { Verdict, Verdicts, condense }
import ./duplicates { settle }
import ./grid { Grid }
import ./helpers { exported }
import ./ladder { climb }
import ./names { unify }
import ./oversights
import ./pairs { Pairs }
import ./reading { read_list }
import ./rounding { Rounding }
import ./tolerance { moves }

fn example() -> (Pairs, Alphabet) {
  naming = unify(read_list(list).entries, Set(), Set())
  (settle(naming.entries, :latest, Pairs()), Alphabet.of(naming.names))
}

expect read_list(list).skipped == []

test "every mistake that was planted in the example is found, and nothing else" {
  (pairs, alphabet) = example()
  found = oversights.find(pairs, alphabet).group_by(it => it.subject.suspicion)
  expect found.map(
    (
      suspicion,
      those,
    ) => "{suspicion.name}: {those.map(it => alphabet.label(it.subject.letter)).join(" ")}"
  )
    == [
      "slip: Á ó",
      "forgotten: Ť Ă ř Ÿ ő",
      "gap: Ø Å ą",
      "drift: ý Â",
      "deliberate: ő Ľ ä ã ö õ ï ì",
    ]
}

test "each of the example's exports keeps every pair within the tolerance" {
  set_time_limit(2m)
  (pairs, alphabet) = example()
  grid = Grid(pairs, alphabet)
  steps = climb(grid)
  expect steps[0].rule_count < pairs.size / 5 and steps[5].rule_count < pairs.size / 10
  for tolerance in [0, 1, 5, 15, 40] {
    condensed = condense(pairs, [], Verdicts(), steps[tolerance].draft(grid), tolerance)
    expect condensed.kerning.rules.size == steps[tolerance].rule_count
    for rebuilt in exported(condensed, pairs, alphabet) {
      expect moves(pairs, rebuilt, beyond: tolerance) == []
    }
  }
}

test "so does each once every oversight in it is accepted" {
  set_time_limit(2m)
  (pairs, alphabet) = example()
  fixes = oversights.find(pairs, alphabet).flat_map(it => it.fixes)
  var wanted = copy pairs
  for fix in fixes { wanted[fix.pair] = fix.to }

  (grid, verdicts) = (Grid(wanted, alphabet), Map.of(fixes, fix => (fix, Verdict.accepted)))
  steps = climb(grid)
  for tolerance in [0, 5, 40] {
    condensed = condense(pairs, fixes, verdicts, steps[tolerance].draft(grid), tolerance)
    for rebuilt in exported(condensed, pairs, alphabet) {
      expect moves(wanted, rebuilt, beyond: tolerance) == []
    }
  }
}

test "at ±10 all but a few of the example's rules can be rounded, and no pair moves further" {
  set_time_limit(2m)
  (pairs, alphabet) = example()
  grid = Grid(pairs, alphabet)
  draft = climb(grid)[10].draft(grid)
  expect draft.rules.count((_, value) => value % 5 != 0) == 34
  for (choice, left_over) in [(Rounding.fives, 2), (Rounding.tens, 9)] {
    condensed = condense(pairs, [], Verdicts(), draft, 10, rounding: choice)
    rules = condensed.kerning.rules
    expect rules.size == 118 and rules.count((_, value) => not choice.is_round(value)) == left_over
    for rebuilt in exported(condensed, pairs, alphabet) {
      expect moves(condensed.expanded, rebuilt) == [] and moves(pairs, rebuilt, beyond: 10) == []
    }
  }
}
