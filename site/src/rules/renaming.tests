import ./approval { Verdict }

fn fix_for(left: Text) -> Fix { Fix { pair: Pair { left, right: "V" }, from: 0, to: -80 } }

// Whether an approval for one name counts for the other, once that's the only one in the list.
fn follows(earlier: Text, later: Text, apart: [Text] = [], twins: [Twins] = []) -> Bool {
  (alphabet, kept_apart, joined) = (Alphabet.of([later, "V"]), Set.of(apart), Set.of(twins))
  saved: Verdicts = Map.of_pairs([(fix_for(earlier), Verdict.accepted)])
  Renaming { alphabet, kept_apart, joined }.verdicts_now(saved).has(fix_for(later))
}

test "a verdict follows its letter, but never to or from a glyph that's apart" {
  expect follows("Scedilla", "uni015E") and not follows("Scedilla", "Scaron")
  expect not follows("Scedilla", "uni015E", apart: [each("Scedilla", "uni015E")])
  expect not follows("Tcommaaccent", "uni021A") and not follows("uni021A", "Tcommaaccent")
  expect follows("Tcommaaccent", "uni021A", twins: [:capital])
}

const spellings: List<Text> = ["Aacute", "uni00C1", "u00C1", "Agrave"]

test "the latest verdict on a letter counts, whichever names it has had" (
  steps: List<(u8, Verdict?)>,
) {
  (kept_apart, joined) = (Set<Text>(), Set<Twins>())
  var saved = Verdicts(), latest: List<Verdict?> = [none, none]
  for (at, verdict) in steps {
    name = spellings[at % spellings.size]
    (alphabet, fix, letter) =
      (Alphabet.of([name, "V"]), fix_for(name), if name == "Agrave" { 1 } else { 0 })
    renaming = Renaming { alphabet, kept_apart, joined }
    expect renaming.verdicts_now(saved).get(fix) == latest[letter]

    renaming.change_verdicts(edit saved, (edit it) => if verdict is some(given) {
      it[fix] = given
    } else {
      it.swap_remove(fix)
    })

    latest[letter] = verdict
  }
}

test "a click follows its letter to a new name, but not to a glyph that's kept apart" {
  (named, coded) = (Pair { left: "Aacute", right: "V" }, Pair { left: "uni00C1", right: "V" })
  (one_name, both) = (Alphabet.of(["uni00C1", "V"]), Alphabet.of(["uni00C1", "Aacute", "V"]))
  (no_names, kept_apart, joined) = (Set<Text>(), Set.of([named.left]), Set<Twins>())
  together = Renaming { alphabet: one_name, kept_apart: no_names, joined }
  apart = Renaming { alphabet: both, kept_apart, joined }
  var choices = Pairs()
  apart.click(edit choices, Pair { left: "A", right: "V" }, -10)
  apart.click(edit choices, named, -60)
  expect together.clicks_now(choices).get(coded) == -60
  expect apart.clicks_now(choices) == choices

  apart.click(edit choices, coded, -70)
  expect choices.values() == [-10, -60, -70]
  together.click(edit choices, coded, -80)
  expect choices.values() == [-10, -80]
}

test "a click follows twins only once they're joined, and doesn't erase the other's" (
  is_joined: Bool,
) {
  (named, coded) = (Pair { left: "Tcommaaccent", right: "A" }, Pair { left: "uni021A", right: "A" })
  (alphabet, kept_apart) = (Alphabet.of(["uni021A", "A"]), Set<Text>())
  joined = Set.of(Twins.all.filter(_ => is_joined))
  renaming = Renaming { alphabet, kept_apart, joined }
  var choices: Pairs = Map.of_pairs([(named, -60)])
  expect renaming.clicks_now(choices).has(coded) == is_joined

  renaming.click(edit choices, coded, -80)
  expect choices.has(named) != is_joined
}
