// The designer's progress through the oversights.
import ./alphabet { Alphabet }
import ./approval { Verdict, Verdicts }
import ./oversights { Oversight }
import ./pairs { distance }
import ./tolerance { Move }

// An oversight is open for as long as any of its fixes has no verdict.
pub type Standing = open | accepted | rejected | mixed

pub fn standing(oversight: Oversight, verdicts: Verdicts) -> Standing {
  if oversight.fixes.any(fix => not verdicts.has(fix)) { return :open }
  accepted = count_accepted(oversight.fixes, verdicts)
  if accepted == oversight.fixes.size {
    :accepted
  } else if accepted == 0 {
    :rejected
  } else {
    :mixed
  }
}

pub fn count_accepted(fixes: [Move], verdicts: Verdicts) -> Int {
  fixes.count(fix => verdicts.get(fix) == some(:accepted))
}

// With no verdict, the oversight is open again.
pub fn decide(edit verdicts: Verdicts, oversight: Oversight, verdict: Verdict?) {
  for fix in oversight.fixes {
    if verdict is some(given) { verdicts[fix] = given } else { verdicts.swap_remove(fix) }
  }
}

// Picking one fix by hand passes over the others that haven't been picked.
pub fn toggle(edit verdicts: Verdicts, oversight: Oversight, fix: Move) {
  for other in oversight.fixes { _ = verdicts.get_or_insert(other, :rejected) }
  verdicts[fix] = if verdicts.get(fix) == some(:accepted) { :rejected } else { :accepted }
}

pub fn accept_likely(edit verdicts: Verdicts, oversights: [Oversight]) {
  // What has been decided stays that way.
  claim every fix, verdict in old verdicts { verdicts.get(fix) == verdict }

  // Nothing is decided but the fixes of likely oversights.
  claim every fix, _ in verdicts {
    (old verdicts).has(fix) or any oversight in oversights {
      oversight.subject.suspicion.is_likely and oversight.fixes.has(fix)
    }
  }

  likely = oversights.filter(it => it.subject.suspicion.is_likely).flat_map(it => it.fixes)
  for fix in likely {
    if not verdicts.has(fix) { verdicts[fix] = :accepted }
  }
}

// The few fixes that show an oversight best: the largest, and only one with each family of
// partners.
pub fn highlights(oversight: Oversight, alphabet: Alphabet, most: Size) -> List<Move> {
  if oversight.fixes.size <= most { return oversight.fixes }

  side = oversight.subject.side.other()
  families = oversight.fixes.group_by(fix => Text(alphabet.plain(fix.pair.on(side)))).values()
  var firsts = families.map(fixes => fixes[0]).sorted_by(fix => -distance(fix.from, fix.to))
  firsts.truncate(most)
  firsts
}
