import ./alphabet { Alphabet }
import ./glyph_list { Twins }
import ./reading { read_list }

const av = Pair { left: "A", right: "V" }

fn settled(list: Str, policy: Policy, choice: Units? = none) -> Units? {
  var choices = Pairs()
  if choice is some(value) { choices[av] = value }
  settle(read_list(list).entries, policy, choices).get(av)
}

const disputed = "A V -60\nA V -70\nV A -10\nA V -70\nA V -80"

expect Policy.all.map(policy => settled(disputed, policy)) == [some(-80), some(-60), some(-70)]
expect settled("A V 1\nA V 2\nA V 1\nA V 2\nA V 3", :commonest) == 2

test "a choice beats the policy, for as long as the list has that value" {
  expect settled(disputed, :latest, choice: -60) == -60
  expect settled(disputed, :latest, choice: -10) == -80
}

test "a pair that's repeated with the same value isn't a conflict" {
  found = conflicts(read_list(disputed + "\nV A -10").entries)
  expect found.map(conflict => conflict.pair) == [av]
  expect found[0].entries.map(entry => entry.line) == [1, 2, 4, 5]
}

test "a click follows its letter to a new name, but not to a glyph that's kept apart" {
  (named, coded) = (Pair { left: "Aacute", right: "V" }, Pair { left: "uni00C1", right: "V" })
  (one_name, both) = (Alphabet.of(["uni00C1", "V"]), Alphabet.of(["uni00C1", "Aacute", "V"]))
  (no_names, kept_apart, joined) = (Set<Text>(), Set.of([named.left]), Set<Twins>())
  together = Renaming { alphabet: one_name, kept_apart: no_names, joined }
  apart = Renaming { alphabet: both, kept_apart, joined }
  var choices = Pairs()
  choose(edit choices, av, -10, apart)
  choose(edit choices, named, -60, apart)
  expect carried_over(choices, together).get(coded) == -60
  expect carried_over(choices, apart) == choices

  choose(edit choices, coded, -70, apart)
  expect choices.values() == [-10, -60, -70]
  choose(edit choices, coded, -80, together)
  expect choices.values() == [-10, -80]
}

test "a click follows twins only once they're joined, and doesn't erase the other's" (
  is_joined: Bool,
) {
  (named, coded) = (Pair { left: "Tcommaaccent", right: "A" }, Pair { left: "uni021A", right: "A" })
  (alphabet, kept_apart) = (Alphabet.of(["uni021A", "A"]), Set<Text>())
  joined = Set.of(Twins.all.filter(_ => is_joined))
  renaming = Renaming { alphabet, kept_apart, joined }
  var choices: Pairs = Map.of_pairs([(named, -60)])
  expect carried_over(choices, renaming).has(coded) == is_joined

  choose(edit choices, coded, -80, renaming)
  expect choices.has(named) != is_joined
}
