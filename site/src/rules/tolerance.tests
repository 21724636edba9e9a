import ./classes { Classes }
import ./kerning { Scope, only }

// A and Aacute are both -80 before V, and W is in V's class.
fn draft() -> Kerning {
  Kerning {
    left: Classes { class_of: Map.of_pairs([("A", "A"), ("Aacute", "A")]) },
    right: Classes { class_of: Map.of_pairs([("V", "V"), ("W", "V")]) },
    rules: Map.of_pairs([(Scope { left: :class("A"), right: :class("V") }, -80)]),
  }
}

fn pair(left: Str, right: Str) -> Pair { Pair { left, right } }

fn wanted() -> Pairs {
  Map.of_pairs([
    (pair("A", "V"), -80), (pair("A", "W"), -75), (pair("Aacute", "V"), -80), (pair("T", "o"), -6),
  ])
}

test "a pair with no adjustment is given an exception that keeps it at zero" {
  fitted = fit(draft(), wanted(), 0)
  expect fitted.rules.get(only(pair("Aacute", "W"))) == 0
  expect moves(wanted(), fitted.expand()).is_empty()
}

test "a pair may move by the tolerance, and no further" {
  expect fit(draft(), wanted(), 4).rules.size == 4
  expect fit(draft(), wanted(), 5).rules.size == 3
  expect moves(wanted(), fit(draft(), wanted(), 6).expand()) == [
    Move { pair: pair("A", "W"), from: -75, to: -80 },
    Move { pair: pair("T", "o"), from: -6, to: 0 },
  ]
}
