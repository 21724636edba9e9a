// Stage 3 settles each pair that's listed more than once.
import json { Json }
import ./pairs { Pair, Pairs, Units }
import ./reading { Entry }

pub table Policy | label: Str {
  latest         | "The last one"
  earliest       | "The first one"
  commonest      | "The most common"
}

pub Policy is Json

// A pair that's listed with different values.
pub data Conflict { pair: Pair, entries: List<Entry> }

// A pair's lines, in the list's order.
spec fn listings_of(entries: [Entry], pair: Pair) -> [Entry] {
  entries.filter(entry => entry.pair == pair)
}

spec fn times_listed(listings: [Entry], value: Units) -> Int {
  listings.count(entry => entry.value == value)
}

spec fn is_kept_by(policy: Policy, listings: [Entry], value: Units) -> Bool {
  match policy {
    :latest => listings.last()?.value == value
    :earliest => listings.first()?.value == value
    :commonest => every other in listings {
      times_listed(listings, other.value) <= times_listed(listings, value)
    }
  }
}

// `choices` has the values that the designer picked by hand, which come before the policy.
pub fn settle(entries: [Entry], policy: Policy, choices: Pairs) -> Pairs {
  // No pair is lost, and no pair or value is made up.
  claim every entry in entries { result.has(entry.pair) }
  claim every pair, value in result {
    any entry in entries { entry.pair == pair and entry.value == value }
  }

  // A value that was clicked wins, for as long as the pair is listed with it.
  claim every entry in entries {
    if choices.get(entry.pair) == entry.value { result.get(entry.pair) == entry.value }
  }

  // Every other pair follows the policy.
  claim every pair, value in result {
    choices.get(pair) == value or is_kept_by(policy, listings_of(entries, pair), value)
  }

  var settled = Pairs()
  for pair, listings in entries.group_by(entry => entry.pair) {
    invariant every entry in entries {
      if choices.get(entry.pair) == entry.value and settled.has(entry.pair) {
        settled.get(entry.pair) == entry.value
      }
    }

    settled[pair] = winner(listings, policy, choices.get(pair)).value
  }

  settled
}

fn winner(listings: [Entry], policy: Policy, choice: Units?) -> Entry {
  require listings.size > 0
  claim listings.has(result)
  claim if any entry in listings { entry.value == choice } {
    result.value == choice
  } else {
    is_kept_by(policy, listings, result.value)
  }

  if listings.first_where(entry => entry.value == choice) is some(chosen) { return chosen }
  match policy {
    :latest => listings[listings.size - 1]
    :earliest => listings[0]
    :commonest => commonest(listings)
  }
}

// Of values that are equally common, the last one wins.
fn commonest(listings: [Entry]) -> Entry {
  require listings.size > 0
  claim listings.has(result)
  claim is_kept_by(:commonest, listings, result.value)

  var votes = Map<Int, Int>()
  for at, entry in listings {
    invariant every value: Units {
      (votes.get(value) else 0) == times_listed(listings[..at], value)
    }

    votes.increment(entry.value)
  }

  var best = listings[0]
  for at, entry in listings {
    invariant every done in listings[..at] {
      times_listed(listings, done.value) <= times_listed(listings, best.value)
    }

    if votes[entry.value] >= votes[best.value] { best = entry }
  }

  best
}

pub fn conflicts(entries: [Entry]) -> List<Conflict> {
  // No value is dropped unseen: a pair whose lines disagree is shown, with all of them.
  claim every one in entries {
    every other in entries {
      if one.pair == other.pair and one.value != other.value {
        any conflict in result { conflict.pair == one.pair }
      }
    }
  }

  claim every conflict in result { conflict.entries == listings_of(entries, conflict.pair) }

  entries.group_by(entry => entry.pair).filter_map((pair, listings) => {
    if listings.all(entry => entry.value == listings[0].value) { return none }
    Conflict { pair, entries: listings }
  })
}
