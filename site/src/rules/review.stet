// The designer's progress through the oversights.
import ./alphabet { Alphabet }
import ./approval { Fix, Verdict, Verdicts }
import ./oversights { Oversight }
import ./pairs { distance }

// An oversight is open for as long as any of its fixes has no verdict.
pub type Standing = open | accepted | rejected | mixed

spec fn is_accepted(verdicts: Verdicts, fix: Fix) -> Bool { verdicts.get(fix) == some(:accepted) }

pub fn standing(oversight: Oversight, verdicts: Verdicts) -> Standing {
  claim (result == :open) == any fix in oversight.fixes { not verdicts.has(fix) }
  claim (result == :accepted) == every fix in oversight.fixes { is_accepted(verdicts, fix) }
  claim if result == :rejected {
    every fix in oversight.fixes { verdicts.get(fix) == some(:rejected) }
  }

  if oversight.fixes.any(fix => not verdicts.has(fix)) { return :open }
  accepted = count_accepted(oversight.fixes, verdicts)
  if accepted == oversight.fixes.size {
    :accepted
  } else if accepted == 0 {
    :rejected
  } else {
    :mixed
  }
}

pub fn count_accepted(fixes: [Fix], verdicts: Verdicts) -> Int {
  fixes.count(fix => verdicts.get(fix) == some(:accepted))
}

// With no verdict, the oversight is open again.
pub fn decide(edit verdicts: Verdicts, oversight: Oversight, verdict: Verdict?) {
  claim every fix: Fix {
    verdicts.get(fix) == if oversight.fixes.has(fix) { verdict } else { (old verdicts).get(fix) }
  }

  for fix in oversight.fixes {
    if verdict is some(given) { verdicts[fix] = given } else { verdicts.swap_remove(fix) }
  }
}

// This is for a button that doesn't show which of the fixes have been decided.
pub fn decide_rest(edit verdicts: Verdicts, oversight: Oversight, verdict: Verdict) {
  claim every fix, given in old verdicts { verdicts.get(fix) == given }
  claim every fix: Fix {
    if not (old verdicts).has(fix) {
      verdicts.get(fix) == if oversight.fixes.has(fix) { some(verdict) } else { none }
    }
  }

  for fix in oversight.fixes {
    if not verdicts.has(fix) { verdicts[fix] = verdict }
  }
}

// Picking one fix by hand passes over the others that haven't been picked.
pub fn toggle(edit verdicts: Verdicts, oversight: Oversight, fix: Fix) {
  // The click changes whether this fix is accepted, and no other.
  claim every other: Fix {
    (is_accepted(verdicts, other) != is_accepted(old verdicts, other)) == (other == fix)
  }

  // It leaves the whole oversight decided, and decides nothing outside it.
  claim every other: Fix {
    verdicts.has(other) == ((old verdicts).has(other) or oversight.fixes.has(other) or other == fix)
  }

  for other in oversight.fixes {
    invariant every it: Fix { is_accepted(verdicts, it) == is_accepted(old verdicts, it) }

    _ = verdicts.get_or_insert(other, :rejected)
  }

  verdicts[fix] = if verdicts.get(fix) == some(:accepted) { :rejected } else { :accepted }
}

pub fn accept_likely(edit verdicts: Verdicts, oversights: [Oversight]) {
  // What has been decided stays that way.
  claim every fix, verdict in old verdicts { verdicts.get(fix) == verdict }

  // Nothing is decided but the fixes of likely oversights.
  claim every fix, _ in verdicts {
    (old verdicts).has(fix) or any oversight in oversights {
      oversight.subject.suspicion.is_likely and oversight.fixes.has(fix)
    }
  }

  // Each of those that was still open is accepted.
  claim every oversight in oversights {
    every fix in oversight.fixes {
      if oversight.subject.suspicion.is_likely and not (old verdicts).has(fix) {
        verdicts.get(fix) == some(:accepted)
      }
    }
  }

  for oversight in oversights {
    if oversight.subject.suspicion.is_likely { decide_rest(edit verdicts, oversight, :accepted) }
  }
}

// The few fixes that show an oversight best: the largest, and only one with each family of
// partners.
pub fn highlights(oversight: Oversight, alphabet: Alphabet, most: Size) -> List<Fix> {
  if oversight.fixes.size <= most { return oversight.fixes }

  side = oversight.subject.side.other()
  families = oversight.fixes.group_by(fix => Text(alphabet.plain(fix.pair.on(side)))).values()
  var firsts = families.map(fixes => fixes[0]).sorted_by(fix => -distance(fix.from, fix.to))
  firsts.truncate(most)
  firsts
}
