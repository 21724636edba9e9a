import ./classes { Class }

fn two_classes() -> Kerning {
  Kerning {
    left: Classes { class_of: Map.of_pairs([("T", "T"), ("Tcaron", "T")]) },
    right: Classes { class_of: Map.of_pairs([("a", "a"), ("atilde", "a")]) },
    rules: Map.of_pairs([(Scope { left: :class("T"), right: :class("a") }, -90)]),
  }
}

fn values(kerning: Kerning) -> List<Units> {
  [("T", "a"), ("T", "atilde"), ("Tcaron", "a"), ("Tcaron", "atilde")].map(
    ((left, right)) => value_in(kerning.expand(), Pair { left, right })
  )
}

test "the most specific rule decides a pair" {
  var kerning = two_classes()
  expect values(kerning) == [-90, -90, -90, -90]
  kerning.rules[Scope { left: :class("T"), right: :letter("atilde") }] = -40
  expect values(kerning) == [-90, -40, -90, -40]
  kerning.rules[Scope { left: :letter("Tcaron"), right: :class("a") }] = -70
  expect values(kerning) == [-90, -40, -70, -70]
  kerning.rules[only(Pair { left: "Tcaron", right: "a" })] = 0
  expect values(kerning) == [-90, -40, 0, -70]
}

test "a class only counts on its own side" {
  expect two_classes().value(Pair { left: "a", right: "T" }) == 0
}

test "a rule is an exception only if it names a letter that has a class" {
  kerning = two_classes()
  expect kerning.is_exception(Scope { left: :class("T"), right: :letter("atilde") })
  expect kerning.is_exception(Scope { left: :letter("T"), right: :letter("x") })
  expect not kerning.is_exception(Scope { left: :class("T"), right: :letter("x") })
  expect not kerning.is_exception(Scope { left: :letter("a"), right: :class("a") })
}

expect two_classes().left.list() == [Class { name: "T", letters: ["T", "Tcaron"] }]

test "an exception is compared with its classes' rule, whatever they're called" {
  var kerning = two_classes()
  kerning.left = Classes { class_of: Map.of_pairs([("T", "V"), ("V", "diagonal")]) }
  kerning.rules = Map.of_pairs([(Scope { left: :class("V"), right: :class("a") }, -90)])
  expect kerning.class_value(Scope { left: :class("V"), right: :letter("atilde") }) == -90
  expect kerning.class_value(Scope { left: :letter("V"), right: :class("a") }) == 0
}
