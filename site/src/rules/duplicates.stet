// Stage 3 settles each pair that's listed more than once.
import json { Json }
import ./pairs { Pair, Pairs, Units }
import ./reading { Entry }

pub table Policy | label: Str {
  latest         | "The last one"
  earliest       | "The first one"
  commonest      | "The most common"
}

pub Policy is Json

// A pair that's listed with different values.
pub data Conflict { pair: Pair, entries: List<Entry> }

// `choices` has the values that the designer picked by hand, which come before the policy.
pub fn settle(entries: [Entry], policy: Policy, choices: Pairs) -> Pairs {
  // No pair is lost, and no pair or value is made up.
  claim every entry in entries { result.has(entry.pair) }
  claim every pair, value in result {
    any entry in entries { entry.pair == pair and entry.value == value }
  }

  var settled = Pairs()
  for pair, listings in entries.group_by(entry => entry.pair) {
    settled[pair] = winner(listings, policy, choices.get(pair)).value
  }

  settled
}

fn winner(listings: [Entry], policy: Policy, choice: Units?) -> Entry {
  require listings.size > 0
  claim listings.has(result)

  if listings.first_where(entry => entry.value == choice) is some(chosen) { return chosen }
  match policy {
    :latest => listings[listings.size - 1]
    :earliest => listings[0]
    :commonest => commonest(listings)
  }
}

// Of values that are equally common, the last one wins.
fn commonest(listings: [Entry]) -> Entry {
  require listings.size > 0
  claim listings.has(result)

  var votes = Map<Int, Int>()
  for entry in listings { votes.increment(entry.value) }

  var best = listings[0]
  for entry in listings {
    if votes[entry.value] >= votes[best.value] { best = entry }
  }

  best
}

pub fn conflicts(entries: [Entry]) -> List<Conflict> {
  entries.group_by(entry => entry.pair).filter_map((pair, listings) => {
    if listings.all(entry => entry.value == listings[0].value) { return none }
    Conflict { pair, entries: listings }
  })
}
