// The steps that prove where the values that `find` suggests come from.
part of oversights

// The value that a family is compared with.
spec fn usual_in(survey: Survey, plain: Pair) -> Units {
  if survey.rivals.get(plain) is some(rival) and rival.is_ahead {
    rival.value
  } else {
    value_in(survey.pairs, plain)
  }
}

// The pair with the accent on this side alone.
spec fn sample_of(alphabet: Alphabet, pair: Pair, side: Side) -> Pair {
  pair.with_letter(side.other(), alphabet.plain(pair.on(side.other())))
}

spec fn suggests(survey: Survey, subject: Subject, fix: Fix) -> Bool {
  survey.examine(fix.pair) is some(finding) and finding.subject == subject and finding.fix == fix
}

spec fn are_examined(survey: Survey, found: [Oversight]) -> Bool {
  every oversight in found {
    every fix in oversight.fixes { suggests(survey, oversight.subject, fix) }
  }
}

spec fn is_listed_rival(pairs: Pairs, alphabet: Alphabet, plain: Pair, rival: Rival) -> Bool {
  any pair in pairs.keys() {
    plain_pair(alphabet, pair) == plain and value_in(pairs, pair) == rival.value
  }
}

// The fix has this side's habit, whose own fix has a verdict that allows that.
spec fn is_copied(survey: Survey, subject: Subject, fix: Fix, side: Side) -> Bool {
  sample = sample_of(survey.alphabet, fix.pair, side)
  usual = usual_in(survey, plain_pair(survey.alphabet, fix.pair))
  verdict = survey.verdicts.get(survey.fix(sample, usual))
  survey.alphabet.is_accented(fix.pair.on(side))
    and fix.to == value_in(survey.pairs, sample)
    and verdict != some(:accepted)
    and not (subject.suspicion.is_likely and survey.pairs.has(fix.pair) and verdict is none)
}

proof fn is_usual_or_copied(survey: Survey, subject: Subject, fix: Fix) {
  require suggests(survey, subject, fix)

  spec usual = usual_in(survey, plain_pair(survey.alphabet, fix.pair))
  claim fix == survey.fix(fix.pair, fix.to) and fix.from != usual
  claim fix.to == usual
    or is_copied(survey, subject, fix, :left)
    or is_copied(survey, subject, fix, :right)
}

spec fn findings_of(survey: Survey, found: [Oversight]) -> Findings {
  Findings { pairs: survey.pairs, alphabet: survey.alphabet, verdicts: survey.verdicts, found }
}

spec fn are_rivals_listed(survey: Survey) -> Bool {
  every plain, rival in survey.rivals {
    is_listed_rival(survey.pairs, survey.alphabet, plain, rival)
  }
}

proof fn each_fix_has_a_source(survey: Survey, found: [Oversight]) {
  require are_examined(survey, found) and are_rivals_listed(survey)

  claim if is_flat(survey.alphabet) { findings_of(survey, found).has_sources() }

  if not is_flat(survey.alphabet) { return }
  prove every oversight in found {
    every fix in oversight.fixes {
      any source: Pair {
        findings_of(survey, found).is_source(source, oversight.subject, fix)
      }
    }
  } by {
    has_a_source(survey, found, oversight.subject, fix)
  }
}

proof fn has_a_source(survey: Survey, found: [Oversight], subject: Subject, fix: Fix) {
  require is_flat(survey.alphabet) and are_examined(survey, found) and are_rivals_listed(survey)
  require suggests(survey, subject, fix)

  claim any source: Pair { findings_of(survey, found).is_source(source, subject, fix) }

  is_usual_or_copied(survey, subject, fix)
  plain = plain_pair(survey.alphabet, fix.pair)
  if fix.to != usual_in(survey, plain) {
    side: Side = if is_copied(survey, subject, fix, :left) { :left } else { :right }
    is_a_source(survey, found, sample_of(survey.alphabet, fix.pair, side), subject, fix)
  } else if survey.pairs.keys().first_where(
    it => plain_pair(survey.alphabet, it) == plain and value_in(survey.pairs, it) == fix.to
  ) is some(source) {
    // A listed pair has the usual value, as one always does if that's a rival's.
    is_a_source(survey, found, source, subject, fix)
  } else {
    // The plain pair is missing, so the usual value is its zero.
    is_a_source(survey, found, plain, subject, fix)
  }
}

// A pair that has the usual value has no fix, and a sample's only fix is to that value.
proof fn is_a_source(survey: Survey, found: [Oversight], source: Pair, subject: Subject, fix: Fix) {
  require is_flat(survey.alphabet) and are_examined(survey, found)
  require plain_pair(survey.alphabet, source) == plain_pair(survey.alphabet, fix.pair)
  require value_in(survey.pairs, source) == fix.to
  require fix.to == usual_in(survey, plain_pair(survey.alphabet, fix.pair)) or any side: Side {
    source == sample_of(survey.alphabet, fix.pair, side) and is_copied(survey, subject, fix, side)
  }

  claim findings_of(survey, found).is_source(source, subject, fix)

  usual = usual_in(survey, plain_pair(survey.alphabet, source))
  prove every oversight in found {
    every own in oversight.fixes {
      if own.pair == source { own == survey.fix(source, usual) and own.from != usual }
    }
  } by {
    is_usual_or_copied(survey, oversight.subject, own)
  }
}
