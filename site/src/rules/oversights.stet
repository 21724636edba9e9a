// Stage 4 compares each accented letter with its plain one, and suggests what may be oversights.
// It looks at the pairs and not at the classes, so the slider doesn't change what it finds.
import ./alphabet { Alphabet }
import ./approval { Fix, Verdict, Verdicts }
import ./pairs { Pair, Pairs, Side, Units, value_in }
import ./suspicion { Suspicion, is_slip, judge, judge_unkerned, needs_room }

part proofs/oversights

// What seems to be wrong with one side of one letter.
pub data Subject { letter: Text, side: Side, suspicion: Suspicion }

// No pair is in two oversights, so each can be decided by itself.
pub data Oversight {
  key subject: Subject,
  fixes: List<Fix>,
  // Only a :dependent one has this. It's the undecided pair whose value the first fix copies.
  depends_on: Pair?,
}

// How many of a family's listed pairs have this value. A family is a plain pair, and those that
// differ from it only by accents.
spec fn support(pairs: Pairs, alphabet: Alphabet, plain: Pair, value: Int) -> Int {
  pairs.keys().count(pair => plain_pair(alphabet, pair) == plain and value_in(pairs, pair) == value)
}

// A value that's a minus sign or a zero away from the plain pair's is listed at least as often.
spec fn is_in_doubt(pairs: Pairs, alphabet: Alphabet, plain: Pair) -> Bool {
  usual = value_in(pairs, plain)
  any rival: Units {
    rival != usual
      and (rival == -usual or rival == 10 * usual or 10 * rival == usual)
      and support(pairs, alphabet, plain, rival) >= max(1, support(pairs, alphabet, plain, usual))
  }
}

spec fn is_gentle(pairs: Pairs, alphabet: Alphabet, fix: Fix) -> Bool {
  fix.pair != plain_pair(alphabet, fix.pair) and pairs.get(fix.pair) != some(0) and fix.to != 0
}

// The plain pair is tightened, the accent on this side needs room there, and the list has this
// letter with neither the partner nor its plain form.
spec fn is_left_open(pairs: Pairs, alphabet: Alphabet, pair: Pair, side: Side) -> Bool {
  sample = pair.with_letter(side.other(), alphabet.plain(pair.on(side.other())))
  value_in(pairs, plain_pair(alphabet, pair)) < 0
    and alphabet.is_accented(pair.on(side))
    and needs_room(alphabet, sample, side)
    and not pairs.has(pair)
    and not pairs.has(sample)
}

// No plain letter is itself built on another.
spec fn is_flat(alphabet: Alphabet) -> Bool {
  every name: Text { alphabet.plain(alphabet.plain(name)) == alphabet.plain(name) }
}

// The pairs, and the oversights that were found in them with these verdicts.
spec data Findings { pairs: Pairs, alphabet: Alphabet, verdicts: Verdicts, found: [Oversight] }

// A change to this pair is suggested, and has this verdict.
spec fn Findings.has_fix(self, pair: Pair, verdict: Verdict?) -> Bool {
  any oversight in @found {
    any fix in oversight.fixes { fix.pair == pair and @verdicts.get(fix) == verdict }
  }
}

// `source` is in the fix's family, has its new value and hasn't been corrected. If the fix is
// likely and would replace a listed value, `source` isn't waiting for a verdict either.
spec fn Findings.is_source(self, source: Pair, subject: Subject, fix: Fix) -> Bool {
  plain_pair(@alphabet, source) == plain_pair(@alphabet, fix.pair)
    and value_in(@pairs, source) == fix.to
    and not @has_fix(source, :accepted)
    and not (subject.suspicion.is_likely and @pairs.has(fix.pair) and @has_fix(source, none))
}

spec fn Findings.has_sources(self) -> Bool {
  every oversight in @found {
    every fix in oversight.fixes {
      any source: Pair { @is_source(source, oversight.subject, fix) }
    }
  }
}

pub fn find(pairs: Pairs, alphabet: Alphabet, verdicts: Verdicts) -> List<Oversight> {
  // No value is suggested from one that's been corrected, and no listed pair is likely to need one
  // that's undecided.
  claim if is_flat(alphabet) {
    Findings { pairs, alphabet, verdicts, found: result }.has_sources()
  }

  // Where the plain pair may be the slip, no change to its family is offered as likely.
  claim every oversight in result {
    every fix in oversight.fixes {
      not (oversight.subject.suspicion.is_likely
        and is_in_doubt(pairs, alphabet, plain_pair(alphabet, fix.pair)))
    }
  }

  // Nor is a change to a plain pair or to a zero that's written out, or one that unkerns a pair.
  claim every oversight in result {
    every fix in oversight.fixes {
      if oversight.subject.suspicion.is_likely { is_gentle(pairs, alphabet, fix) }
    }
  }

  // Nor is one that closes up the room for an accent, whatever other pairs its letter has.
  claim every oversight in result {
    every fix in oversight.fixes {
      every side: Side {
        not (oversight.subject.suspicion.is_likely
          and is_left_open(pairs, alphabet, fix.pair, side))
      }
    }
  }

  // Each fix starts from its pair's value, and no pair has another. So `condense` applies every
  // one that's accepted.
  claim every oversight in result {
    every fix in oversight.fixes {
      fix.from == value_in(pairs, fix.pair)
        and fix.to != fix.from
        and fix.is_written_zero == (pairs.get(fix.pair) == some(0))
    }
  }

  claim every one in result {
    every other in result {
      every fix in one.fixes {
        every second in other.fixes {
          fix.pair != second.pair or (fix == second and one.subject == other.subject)
        }
      }
    }
  }

  kerned = Set.of(pairs.keys().flat_map(pair => Side.all.map(side => (side, Text(pair.on(side))))))
  listed = pairs.keys().group_by(pair => plain_pair(alphabet, pair))
  survey = Survey { pairs, alphabet, verdicts, kerned, rivals: rivals_in(pairs, alphabet, listed) }
  var found = Map<Subject, List<Fix>>(), depends_on = Map<Pair, Pair>()
  for pair in related_pairs(listed.keys(), alphabet) {
    invariant every subject, fixes in found {
      every fix in fixes { suggests(survey, subject, fix) }
    }

    finding = survey.examine(pair) else continue
    found.get_or_insert(finding.subject, []).push(finding.fix)
    if finding.depends_on is some(source) { depends_on[pair] = source }
  }

  oversights = found.map((subject, unsorted) => {
    fixes = unsorted.sorted_by(fix => alphabet.rank_pair(fix.pair))
    Oversight { subject, depends_on: depends_on.get(fixes[0].pair), fixes }
  })

  sorted = oversights.sorted_by(
    it => (Int(it.subject.suspicion), -it.fixes.size, alphabet.rank(it.subject.letter))
  )
  prove are_examined(survey, sorted)
  proof each_fix_has_a_source(survey, sorted)
  sorted
}

// A value that the plain pair's may be a slip for, and that has at least as many of a family's
// pairs.
data Rival { value: Units, is_ahead: Bool }

// `listed` has each family's listed pairs, by its plain pair. Most families have no rival.
fn rivals_in(pairs: Pairs, alphabet: Alphabet, listed: Map<Pair, List<Pair>>) -> Map<Pair, Rival> {
  proved require every pair in pairs.keys() { listed.has(plain_pair(alphabet, pair)) }
  proved require every plain, family in listed {
    identical(family, pairs.keys().filter(pair => plain_pair(alphabet, pair) == plain))
  }

  claim every plain: Pair { result.has(plain) or not is_in_doubt(pairs, alphabet, plain) }
  claim every plain, rival in result { is_listed_rival(pairs, alphabet, plain, rival) }

  var rivals = Map<Pair, Rival>()
  for plain, family in listed {
    invariant every done, rival in rivals { is_listed_rival(pairs, alphabet, done, rival) }
    invariant every done, _ in listed {
      _rest.has(done) or rivals.has(done) or not is_in_doubt(pairs, alphabet, done)
    }

    values = family.map(pair => value_in(pairs, pair))
    prove every value: Units {
      values.count(it => it == value) == support(pairs, alphabet, plain, value)
    }

    if rival_of(value_in(pairs, plain), values) is some(rival) { rivals[plain] = rival }
  }

  rivals
}

fn rival_of(usual: Units, values: [Units]) -> Rival? {
  claim if result is some(rival) { values.has(rival.value) }
  claim if result is none {
    every value in values {
      not is_slip(value, usual) or values.count(it => it == value) < values.count(it => it == usual)
    }
  }

  slips = Set.of(values.filter(value => is_slip(value, usual))).keys()
  value = try slips.min_by(slip => (-values.count(it => it == slip), Int(slip).abs()))
  lead = values.count(it => it == value) - values.count(it => it == usual)
  if lead < 0 { none } else { Rival { value, is_ahead: lead > 0 } }
}

// Every pair that differs from one of these only by its accents.
fn related_pairs(plain_pairs: [Pair], alphabet: Alphabet) -> List<Pair> {
  families = alphabet.names().group_by(name => Text(alphabet.plain(name)))
  var related = List<Pair>()
  for plain in plain_pairs {
    for left in families[plain.left] {
      for right in families[plain.right] { related.push(Pair { left, right }) }
    }
  }

  related
}

fn plain_pair(alphabet: Alphabet, pair: Pair) -> Pair {
  Pair { left: alphabet.plain(pair.left), right: alphabet.plain(pair.right) }
}

data Survey {
  pairs: read Pairs,
  alphabet: read Alphabet,
  verdicts: read Verdicts,
  kerned: Set<(Side, Text)>,
  rivals: Map<Pair, Rival>,
}

// What seems to be wrong with one pair.
data Finding { subject: Subject, fix: Fix, depends_on: Pair? }

fn Survey.examine(self, pair: Pair) -> Finding? {
  claim if result is some(Finding { subject, fix, .. }) {
    fix.pair == pair
      and not (subject.suspicion.is_likely and @rivals.has(plain_pair(@alphabet, pair)))
  }

  claim if result is some(Finding { fix, .. }) {
    fix.from == value_in(@pairs, pair)
      and fix.to != fix.from
      and fix.is_written_zero == (@pairs.get(pair) == some(0))
  }

  claim if result is some(Finding { subject, fix, .. }) and subject.suspicion.is_likely {
    is_gentle(@pairs, @alphabet, fix)
  }

  claim if result is some(Finding { subject, .. }) and subject.suspicion.is_likely {
    every side: Side { not is_left_open(@pairs, @alphabet, pair, side) }
  }

  plain = plain_pair(@alphabet, pair)
  rival = @rivals.get(plain)
  usual = if rival is some(it) and it.is_ahead { it.value } else { value_in(@pairs, plain) }
  Difference { side, fix, appearance, undecided_source } = try @compare(pair, usual)

  doubt: Doubt = if rival is none {
    :no_rival
  } else if pair == plain {
    :this_pair
  } else {
    :its_plain_pair
  }

  suspicion = suspicion_for(doubt, appearance, @risk_of(fix, undecided_source))
  Finding {
    subject: Subject { letter: pair.on(side), side, suspicion },
    fix,
    depends_on: if suspicion == :dependent { undecided_source } else { none },
  }
}

// Which pair a rival in the family puts in doubt.
type Doubt = no_rival | this_pair | its_plain_pair

// What a fix could cost, however much its pair looks like a mistake.
type Risk = harmless | overwrites_zero | removes_adjustment | copies_undecided

fn Survey.risk_of(self, fix: Fix, undecided_source: Pair?) -> Risk {
  if fix.is_written_zero { return :overwrites_zero }
  if fix.to == 0 { return :removes_adjustment }

  // A missing pair has no value of its own to lose.
  if undecided_source is not none and @pairs.has(fix.pair) { :copies_undecided } else { :harmless }
}

// This alone decides an oversight's kind. It's only likely if it appears so, its family has no
// rival and its fix is harmless.
fn suspicion_for(doubt: Doubt, appearance: Suspicion, risk: Risk) -> Suspicion {
  match (doubt, appearance.is_likely, risk) {
    (:this_pair, _, _) => :outnumbered
    (:its_plain_pair, true, :harmless | :copies_undecided) => :disputed
    (:its_plain_pair, _, _) => :disputed_room
    (:no_rival, true, :overwrites_zero) => :deliberate
    (:no_rival, true, :removes_adjustment) => :stray
    (:no_rival, true, :copies_undecided) => :dependent
    (:no_rival, _, _) => appearance
  }
}

// How a pair differs from its family.
data Difference {
  // The letter on this side is taken to be the cause.
  side: Side,
  fix: Fix,
  // What that letter's spacing looks like, taken by itself.
  appearance: Suspicion,
  // The pair whose value the fix copies, if that one's own fix has no verdict yet.
  undecided_source: Pair?,
}

// Where both letters are accented, the pair goes with the one whose habit it follows. The other's
// habit is kept if it looks deliberate, so Ťä gets the room that Tä was given, until Tä is
// corrected.
fn Survey.compare(self, pair: Pair, usual: Units) -> Difference? {
  from = value_in(@pairs, pair)
  if from == usual { return none }

  (left, right) = (@habit(pair, :left, usual), @habit(pair, :right, usual))
  side: Side = if Int(blame(right, from)) > Int(blame(left, from)) { :right } else { :left }
  (own, other) = if side == :left { (left, right) } else { (right, left) }
  copied: Habit? = if other is some(habit) and habit.is_kept() and habit.value != from {
    habit
  } else {
    none
  }

  to = copied?.value else usual
  appearance = if own is some(habit) and habit.value == from {
    habit.appearance
  } else {
    @appearance(pair, side, to)
  }

  undecided_source: Pair? = if copied is some(habit) and habit.verdict is none {
    habit.sample
  } else {
    none
  }

  Difference { side, fix: @fix(pair, to), appearance, undecided_source }
}

// An accented letter's unusual spacing beside a plain partner. For the ä of Ťä, that's Tä's.
data Habit {
  sample: Pair,
  value: Units,
  appearance: Suspicion,
  // The designer's verdict on the fix that would give `sample` the usual value.
  verdict: Verdict?,
}

fn Habit.is_kept(self) -> Bool { not @appearance.is_likely and @verdict != some(:accepted) }

fn Survey.habit(self, pair: Pair, side: Side, usual: Units) -> Habit? {
  if not @alphabet.is_accented(pair.on(side)) { return none }

  sample = pair.with_letter(side.other(), @alphabet.plain(pair.on(side.other())))
  value = value_in(@pairs, sample)
  if value == usual { return none }

  verdict = @verdicts.get(@fix(sample, usual))
  Habit { value, appearance: @appearance(sample, side, usual), verdict, sample }
}

// How far a letter's habit accounts for a pair's value, from least to most.
type Blame =
  // The letter was given other room on purpose, which the pair should copy.
  | has_other_room
  // It has no habit, or one that looks like a mistake and that the pair doesn't follow.
  | unexplained
  // The pair follows a habit that looks like a mistake.
  | same_mistake
  // It follows one that looks deliberate. That's the strongest, so that accepting the likely fixes
  // never undoes it.
  | same_room

fn blame(habit: Habit?, value: Units) -> Blame {
  known = habit else return :unexplained
  if known.value == value {
    if known.appearance.is_likely { :same_mistake } else { :same_room }
  } else {
    if known.appearance.is_likely { :unexplained } else { :has_other_room }
  }
}

fn Survey.fix(self, pair: Pair, to: Units) -> Fix {
  Fix { pair, from: value_in(@pairs, pair), to, is_written_zero: @pairs.get(pair) == some(0) }
}

fn Survey.appearance(self, pair: Pair, side: Side, usual: Units) -> Suspicion {
  if not @kerned.has((side, Text(pair.on(side)))) {
    return judge_unkerned(@alphabet, pair, side, usual)
  }

  judge(@alphabet, pair, side, @pairs.get(pair), usual)
}
