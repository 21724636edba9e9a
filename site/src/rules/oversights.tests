import ./approval { Verdicts, amend }
import ./helpers { Press, Stroke, alphabet_of, painted, pairs_of }
import ./review { accept_likely }

fn found(rows: [Str]) -> List<Text> {
  pairs = pairs_of(rows)
  find(pairs, alphabet_of(pairs), Verdicts()).map(it => {
    fixes = it.fixes.map(fix => "{fix.pair.left} {fix.pair.right} {fix.from} to {fix.to}")
    "{it.subject.suspicion.name}, {it.subject.letter} on the {it.subject.side.name}: {fixes.join(", ")}"
  })
}

expect found(["A Aacute: Y Yacute -80"]) == []

test "a letter that's kerned on only one side was forgotten on the other" {
  expect found(["A: V -80", "V: A Aacute -70", "A: T -60"])
    == ["forgotten, Aacute on the left: Aacute T 0 to -60, Aacute V 0 to -80"]
}

test "a forgotten letter whose mark sticks out isn't simply given its plain one's pairs" {
  expect found(["L: T -90", "A: L Lcaron -5"])
    == ["reshaped, Lcaron on the left: Lcaron T 0 to -90"]
  expect found(["L Lcaron: T -90", "A: L -5"])
    == ["forgotten, Lcaron on the right: A Lcaron 0 to -5"]
}

test "a letter that has some of its pairs is missing the rest" {
  expect found(["V: A Aacute -70", "T: A -60"]) == ["gap, Aacute on the right: T Aacute 0 to -60"]
}

test "two accented letters may never have been tried together" {
  expect found(["A Aacute: Y -80", "A: Yacute -80"])
    == ["gap, Aacute on the left: Aacute Yacute 0 to -80"]
}

test "a lost minus sign or an extra zero is a slip" {
  value = each(80, -800, -8)
  expect found(["A Agrave: V -80", "Aacute: V {value}"])
    == ["slip, Aacute on the left: Aacute V {value} to -80"]
}

test "of several rivals, the one with most pairs wins, and then the one nearest zero" {
  expect found(["A: V -80", "Aacute Agrave: V -8", "Aring Atilde Abreve: V 80"])[0]
    == "outnumbered, A on the left: A V -80 to 80"
  expect found(["A: V -80", "Aacute Agrave: V -800", "Aring Atilde: V 80"])[0]
    == "outnumbered, A on the left: A V -80 to 80"
  expect found(["A: V -80", "Aacute Agrave: V 80", "Aring Atilde: V -8"])[0]
    == "outnumbered, A on the left: A V -80 to -8"
}

test "a value that's both a minus sign and a zero away is no rival, however common" {
  expect found(["A: V 800", "Aacute Agrave: V -80"]).map(it => Text(it.cut(',').0))
    == ["drift", "drift"]
}

test "a slip that was copied to an accented pair is laid at that letter's door" {
  expect found(["T: a aogonek -900", "T: aacute agrave aring -90"]) == [
    "outnumbered, T on the left: T a -900 to -90",
    "disputed, aogonek on the right: T aogonek -900 to -90",
  ]
}

test "room for an accent is judged against the rival, and is still inherited" {
  expect found(["T: a -9", "T Tcaron: agrave -90", "Tcaron: a -90", "T: adieresis -40"]) == [
    "outnumbered, T on the left: T a -9 to -90",
    "disputed, Tcaron on the left: Tcaron adieresis 0 to -40",
    "disputed_room, adieresis on the right: T adieresis -40 to -90",
  ]
}

expect found(["A: V -80", "Aacute: V -60"]) == ["drift, Aacute on the left: Aacute V -60 to -80"]
expect found(["T: a -90", "T: agrave -85"]) == ["drift, agrave on the right: T agrave -85 to -90"]

expect found(["T: c -90", "T: ccedilla -40"])
  == ["drift, ccedilla on the right: T ccedilla -40 to -90"]

// It may be the plain pair that was forgotten, so this isn't among the likely ones.
expect found(["Aacute: V -80", "V: A Aacute -70"])
  == ["stray, Aacute on the left: Aacute V -80 to 0"]

test "room for an accent looks deliberate, and so does a zero that's written out" {
  rows: List<Str> = each(
    ["T: a -90", "T: adieresis -40"],
    ["f: i igrave 0", "f: igrave 30"],
    ["L: V -90", "Lcaron: V -20"],
    ["A: V -80", "Aacute: V 0"],
  )
  expect found(rows).map(it => Text(it.cut(',').0)) == ["deliberate"]
}

test "a forgotten letter inherits the room that its plain one leaves for an accent" {
  expect found(["T: a -90", "T: adieresis -40", "A: T Tcaron -60"]) == [
    "forgotten, Tcaron on the left: Tcaron a 0 to -90, Tcaron adieresis 0 to -40",
    "deliberate, adieresis on the right: T adieresis -40 to -90",
  ]
}

test "a pair that's left open for an accent isn't closed up with a forgotten letter" {
  expect found(["T: a -90", "v: a adieresis -10", "A: T Tcaron -60"]) == [
    "forgotten, Tcaron on the left: Tcaron a 0 to -90",
    "deliberate, adieresis on the right: T adieresis 0 to -90, Tcaron adieresis 0 to -90",
  ]
}

test "each fix is for an accented letter or an outnumbered plain pair, and no pair has two" (
  strokes: List<Stroke>,
) {
  pairs = painted(strokes)
  alphabet = alphabet_of(pairs)
  var seen = Set<Pair>()
  for oversight in find(pairs, alphabet, Verdicts()) {
    is_outnumbered = oversight.subject.suspicion == :outnumbered
    expect alphabet.is_accented(oversight.subject.letter) != is_outnumbered
    for fix in oversight.fixes {
      expect (fix.pair == plain_pair(alphabet, fix.pair)) == is_outnumbered
      expect fix.pair.on(oversight.subject.side) == oversight.subject.letter
      expect fix.from == value_in(pairs, fix.pair) and fix.to != fix.from
      expect seen.add(fix.pair)
    }
  }
}

// Each name starts with its plain letter's, and most of the values are slips for each other.
const lefts: List<Text> = ["T", "Tcaron", "Tcedilla", "L", "Lcaron"]
const rights: List<Text> = ["a", "adieresis", "aogonek", "W"]
const values: List<Units> = [-700, -70, 70, -7, 700, -40, 0]
data Cell { left: u8, right: u8, value: u8 }

fn family_of(pair: Pair) -> Pair { Pair { left: pair.left[..1], right: pair.right[..1] } }

fn votes(pairs: Pairs, plain: Pair, value: Int) -> Int {
  pairs.count((pair, listed) => family_of(pair) == plain and listed == value)
}

// The first of the rivals with most pairs, which are tried from the one nearest zero.
fn best_rival(pairs: Pairs, plain: Pair) -> Int? {
  usual = value_in(pairs, plain)
  if usual == 0 { return none }

  var best = if usual % 10 == 0 { usual / 10 } else { -usual }
  for rival in [-usual, 10 * usual] {
    if votes(pairs, plain, rival) > votes(pairs, plain, best) { best = rival }
  }

  best
}

test "a family follows its plain pair unless a rival outnumbers it, and a doubt is left to the designer" (
  cells: List<Cell>,
) {
  var pairs = pairs_of(["T L: a W -70"])
  for cell in cells {
    pair = Pair { left: lefts[cell.left % lefts.size], right: rights[cell.right % rights.size] }
    pairs[pair] = values[cell.value % values.size]
  }

  oversights = find(pairs, alphabet_of(pairs), Verdicts())
  fixes = oversights.flat_map(it => it.fixes)
  var verdicts = Verdicts()
  accept_likely(edit verdicts, oversights)
  (after_likely, after_all) =
    (amend(pairs, fixes, verdicts), amend(pairs, fixes, Map.of(fixes, fix => (fix, :accepted))))

  for pair, _ in after_all {
    plain = family_of(pair)
    var wanted: Int = value_in(pairs, plain)
    if best_rival(pairs, plain) is some(rival) {
      lead = votes(pairs, plain, rival) - votes(pairs, plain, wanted)
      if lead >= 0 { expect value_in(after_likely, pair) == value_in(pairs, pair) }
      if lead > 0 { wanted = rival }
    }

    // A pair with two accents may keep the room that one of them was given.
    if pair.left == plain.left or pair.right == plain.right { expect after_all[pair] == wanted }
  }
}

test "a zero that's written out isn't likely, even where its letter lacks the plain pair" {
  expect found(["T: a agrave -90", "Tcaron: agrave 0"]) == [
    "gap, Tcaron on the left: Tcaron a 0 to -90",
    "deliberate, Tcaron on the left: Tcaron agrave 0 to -90",
  ]
}

test "a pair that only the accented letter has isn't likely, even if it's slightly loose" {
  expect found(["Aacute: V 10", "V: A Aacute -70"])
    == ["stray, Aacute on the left: Aacute V 10 to 0"]
}

test "a pair that only the accented letter has isn't likely, even where its others have drifted" {
  expect found(["T: a -90", "Tcaron: a adieresis -70"]) == [
    "drift, Tcaron on the left: Tcaron a -70 to -90",
    "stray, Tcaron on the left: Tcaron adieresis -70 to 0",
    "deliberate, adieresis on the right: T adieresis 0 to -90",
  ]
}

// Tight spots come up on both sides, from a partner that overhangs or a mark that sticks out.
const tight_letters: List<Text> = [
  "T", "Tcaron", "a", "adieresis", "aogonek", "k", "L", "Lcaron", "Lslash", "quoteright",
]

fn suspicions(pairs: Pairs, alphabet: Alphabet) -> Map<Fix, Suspicion> {
  Map.of_pairs(
    find(pairs, alphabet, Verdicts())
      .flat_map(it => it.fixes.map(fix => (fix, it.subject.suspicion)))
  )
}

test "a letter with no pairs on a side gets the same fixes as one with some, and no bolder" (
  cells: List<Cell>,
) {
  var pairs = Pairs()
  for cell in cells {
    left = tight_letters[cell.left % tight_letters.size]
    right = tight_letters[cell.right % tight_letters.size]
    pairs[Pair { left, right }] = values[cell.value % values.size]
  }

  // A zero beside a glyph that's used nowhere else makes a letter kerned, and calls for no fix.
  var kerned = copy pairs
  for letter in tight_letters {
    kerned[Pair { left: letter, right: "space" }] = 0
    kerned[Pair { left: "space", right: letter }] = 0
  }

  alphabet = alphabet_of(kerned)
  (wholly, partly) = (suspicions(pairs, alphabet), suspicions(kerned, alphabet))
  expect Set.of(wholly.keys()) == Set.of(partly.keys())
  for fix, suspicion in wholly {
    expect partly[fix].is_likely or not suspicion.is_likely
    if suspicion != :reshaped { expect suspicion.is_likely == partly[fix].is_likely }

    if partly[fix] == :deliberate { expect suspicion is :deliberate | :reshaped }
  }
}

// One family, whose values are mostly far enough apart to look deliberate.
const family_lefts: List<Text> = ["T", "Tcaron", "Tcedilla"]
const family_rights: List<Text> = ["o", "odieresis", "oacute"]
const family_values: List<Units> = [-90, -85, -50, -45, -20, 0, 75, 90]

test "however a family is reviewed, no pair gets a corrected value, or is likely to lose its own to an undecided one" (
  cells: List<Cell>,
  presses: List<Press>,
) {
  var pairs = pairs_of(["T Tcaron: o -90", "T: odieresis -50"]), verdicts = Verdicts()
  for cell in cells {
    pair = Pair { left: family_lefts[cell.left % 3], right: family_rights[cell.right % 3] }
    pairs[pair] = family_values[cell.value % family_values.size]
  }

  alphabet = alphabet_of(pairs)
  for press in presses {
    cards = find(pairs, alphabet, verdicts)
    if cards.is_empty() { return }
    fixes = cards.flat_map(it => it.fixes)
    before = amend(pairs, fixes, verdicts)
    undecided = fixes.filter(fix => not verdicts.has(fix)).map(fix => fix.pair)
    press.make(cards, edit verdicts)

    after = amend(pairs, find(pairs, alphabet, verdicts).flat_map(it => it.fixes), verdicts)
    for pair, value in after {
      // A zero may be a missing pair's.
      if value == 0 { continue }
      keepers = pairs.keys().filter(it => pairs[it] == value and after[it] == value)
      expect not keepers.is_empty()
      if press is :accept_likely and pairs.has(pair) and value != before[pair] {
        expect keepers.any(it => not undecided.has(it))
      }
    }
  }
}
