import ./reading { read_list }

const av = Pair { left: "A", right: "V" }

fn settled(list: Str, policy: Policy, choice: Units? = none) -> Units? {
  var choices = Pairs()
  if choice is some(value) { choices[av] = value }
  settle(read_list(list).entries, policy, choices).get(av)
}

const disputed = "A V -60\nA V -70\nV A -10\nA V -70\nA V -80"

expect Policy.all.map(policy => settled(disputed, policy)) == [some(-80), some(-60), some(-70)]
expect settled("A V 1\nA V 2\nA V 1\nA V 2\nA V 3", :commonest) == 2

test "a choice beats the policy, for as long as the list has that value" {
  expect settled(disputed, :latest, choice: -60) == -60
  expect settled(disputed, :latest, choice: -10) == -80
}

test "a pair that's repeated with the same value isn't a conflict" {
  found = conflicts(read_list(disputed + "\nV A -10").entries)
  expect found.map(conflict => conflict.pair) == [av]
  expect found[0].entries.map(entry => entry.line) == [1, 2, 4, 5]
}
