import random
import ./alphabet { Alphabet }
import ./approval { Verdicts, amend, condense }
import ./grid { Grid }
import ./helpers { exported, pairs_and_alphabet, pairs_of }
import ./ladder { climb }
import ./oversights
import ./pairs { Pairs }
import ./project { Project }
import ./reading { read_list }
import ./review
import ./rounding { Rounding }
import ./tolerance { moves }

fn example() -> (Pairs, Alphabet) { pairs_and_alphabet(Project { list }) }

expect read_list(list).skipped == []

test "every mistake that was planted in the example is found, and nothing else" {
  (pairs, alphabet) = example()
  found = oversights.find(pairs, alphabet, Verdicts()).group_by(it => it.subject.suspicion)
  expect found.map(
    (
      suspicion,
      those,
    ) => "{suspicion.name}: {those.map(it => alphabet.label(it.subject.letter)).join(" ")}"
  )
    == [
      "slip: Á ó",
      "forgotten: Ť Ă ř Ÿ ő",
      "gap: Ø Å ą",
      "drift: ý Â",
      "deliberate: ő Ľ ä ã ö õ ï ì",
    ]
}

test "each of the example's exports keeps every pair within the tolerance" {
  set_time_limit(2m)
  (pairs, alphabet) = example()
  grid = Grid(pairs, alphabet)
  steps = climb(grid)
  expect steps[0].rule_count < pairs.size / 5 and steps[5].rule_count < pairs.size / 10
  for tolerance in [0, 1, 5, 15, 40] {
    condensed = condense(pairs, [], Verdicts(), steps[tolerance].draft(grid), tolerance)
    expect condensed.kerning.rules.size == steps[tolerance].rule_count
    for rebuilt in exported(condensed, pairs, alphabet) {
      expect moves(pairs, rebuilt, beyond: tolerance) == []
    }
  }
}

test "each of the example's exports keeps the tolerance once every oversight is accepted" {
  set_time_limit(2m)
  (pairs, alphabet) = example()
  verdicts = all_accepted(pairs, alphabet, 0)
  fixes = oversights.find(pairs, alphabet, verdicts).flat_map(it => it.fixes)
  var wanted = copy pairs
  for fix in fixes { wanted[fix.pair] = fix.to }

  grid = Grid(wanted, alphabet)
  steps = climb(grid)
  for tolerance in [0, 5, 40] {
    condensed = condense(pairs, fixes, verdicts, steps[tolerance].draft(grid), tolerance)
    for rebuilt in exported(condensed, pairs, alphabet) {
      expect moves(wanted, rebuilt, beyond: tolerance) == []
    }
  }
}

// Accepts the open oversight that the seed picks, until none is left.
fn all_accepted(pairs: Pairs, alphabet: Alphabet, seed: u8) -> Verdicts {
  var verdicts = Verdicts(), order = random.new(seed)
  loop {
    open = oversights.find(pairs, alphabet, verdicts)
      .filter(it => review.standing(it, verdicts) == :open)
    if open.is_empty() { return verdicts }
    review.decide(edit verdicts, open[order.below(open.size)], :accepted)
  }
}

test "in whatever order the example's oversights are accepted, no value is left over from a corrected one" {
  set_time_limit(2m)
  (pairs, alphabet) = example()
  verdicts = all_accepted(pairs, alphabet, u8(each(0..8)))
  fixes = oversights.find(pairs, alphabet, verdicts).flat_map(it => it.fixes)
  wanted = amend(pairs, fixes, verdicts)
  for pair, value in pairs_of([
    "Tcaron: adieresis atilde -87",
    "Tcaron: odieresis otilde -93",
    "Lcaron: Ydieresis -100",
  ]) {
    expect wanted[pair] == value
  }

  expect oversights.find(wanted, alphabet, Verdicts()) == []
}

test "at ±10 all but a few of the example's rules can be rounded, and no pair moves further" {
  set_time_limit(2m)
  (pairs, alphabet) = example()
  grid = Grid(pairs, alphabet)
  draft = climb(grid)[10].draft(grid)
  expect draft.rules.count((_, value) => value % 5 != 0) == 34
  for (choice, left_over) in [(Rounding.fives, 2), (Rounding.tens, 9)] {
    condensed = condense(pairs, [], Verdicts(), draft, 10, rounding: choice)
    rules = condensed.kerning.rules
    expect rules.size == 118 and rules.count((_, value) => not choice.is_round(value)) == left_over
    for rebuilt in exported(condensed, pairs, alphabet) {
      expect moves(condensed.expanded, rebuilt) == [] and moves(pairs, rebuilt, beyond: 10) == []
    }
  }
}
