import ./approval { Verdict }

fn fix_for(left: Text) -> Fix { Fix { pair: Pair { left, right: "V" }, from: 0, to: -80 } }

// Whether an approval for one name counts for the other, once that's the only one in the list.
fn follows(earlier: Text, later: Text, apart: [Text] = [], twins: [Twins] = []) -> Bool {
  (alphabet, kept_apart, joined) = (Alphabet.of([later, "V"]), Set.of(apart), Set.of(twins))
  saved: Verdicts = Map.of_pairs([(fix_for(earlier), Verdict.accepted)])
  Renaming { alphabet, kept_apart, joined }.carry_over(saved).has(fix_for(later))
}

test "a verdict follows its letter, but never to or from a glyph that's apart" {
  expect follows("Scedilla", "uni015E") and not follows("Scedilla", "Scaron")
  expect not follows("Scedilla", "uni015E", apart: [each("Scedilla", "uni015E")])
  expect not follows("Tcommaaccent", "uni021A") and not follows("uni021A", "Tcommaaccent")
  expect follows("Tcommaaccent", "uni021A", twins: [:capital])
}

const spellings: List<Text> = ["Aacute", "uni00C1", "u00C1", "Agrave"]

test "the latest verdict on a letter counts, whichever names it has had" (
  steps: List<(u8, Verdict?)>,
) {
  (kept_apart, joined) = (Set<Text>(), Set<Twins>())
  var saved = Verdicts(), latest: List<Verdict?> = [none, none]
  for (at, verdict) in steps {
    name = spellings[at % spellings.size]
    (alphabet, fix, letter) =
      (Alphabet.of([name, "V"]), fix_for(name), if name == "Agrave" { 1 } else { 0 })
    renaming = Renaming { alphabet, kept_apart, joined }
    expect renaming.carry_over(saved).get(fix) == latest[letter]

    renaming.change(edit saved, (edit it) => if verdict is some(given) {
      it[fix] = given
    } else {
      it.swap_remove(fix)
    })

    latest[letter] = verdict
  }
}
