import ./alphabet { Alphabet }
import ./approval { Verdicts, condense }
import ./grid { Grid }
import ./helpers {
  Name, Stroke, alphabet_of, exported, names, painted, pairs_of, places_of, rules_of,
  written_classes,
}
import ./kerning { Kerning }
import ./ladder { climb }
import ./tolerance { Tolerance, moves }

fn with_left(rows: [Str], left: Places, tolerance: Tolerance = 0) -> Kerning {
  pairs = pairs_of(rows)
  grid = Grid(pairs, alphabet_of(pairs), left: left)
  climb(grid)[tolerance].draft(grid)
}

test "her class gets rules as any does, and stays when the tolerance takes them all" {
  (rows, round) = (["O Q: V -30", "D: V -20", "D O Q: Y -40"], places_of(["round: D O Q"]))
  expect rules_of(with_left(rows, round)) == ["@round V -30", "@round Y -40", "D V -20"]
  expect rules_of(with_left(rows, round, tolerance: 5)) == ["@round V -25", "@round Y -40"]
  bare = with_left(rows, round, tolerance: 40)
  expect rules_of(bare) == [] and written_classes(bare.left) == ["round: D O Q"]
}

test "a letter that's just like hers isn't added to her class, and a left-out one has none" {
  kerning = with_left(["C D G O Q: V -30"], places_of(["round: O", ": D"]))
  expect written_classes(kerning.left) == ["round: O", "C: C G Q"]
  expect rules_of(kerning) == ["@C V -30", "@round V -30", "D V -30"]
}

test "letters are still grouped by a pair that few of her class's letters have" {
  kerning = with_left(["T: o oacute -70", "F P: A -40"], places_of(["top: F P T"]))
  expect written_classes(kerning.right) == ["o: o oacute"]
  expect rules_of(kerning) == ["@top A -40", "T @o -70", "T A 0"]
}

test "a letter that she has placed doesn't keep two others apart" {
  kerning = with_left(["P: a -50", "Q: a -58", "R: a -42"], places_of([": Q"]), tolerance: 4)
  expect written_classes(kerning.left) == ["P: P R"]
}

test "a found class gives way to her name, even if her letters are all waiting" {
  (rows, places) = (["A Aacute: V -80", "L: V -60"], places_of(["A: L"]))
  expect written_classes(with_left(rows, places).left) == ["A: L", "A_2: A Aacute"]
  waiting = Places { ..places_of(["A: X"]), waiting: Set.of(["X"]) }
  expect written_classes(with_left(rows, waiting).left) == ["A_2: A Aacute"]
}

// Her classes' names are those that found ones get, and a fourth choice leaves the letter out.
const own_names: List<Text> = ["A", "A_2", "V"]
data Put { letter: Name, class: u8 }

fn placed(puts: [Put]) -> Places {
  var places = Places {}
  for put in puts {
    places.of[names[put.letter]] = match own_names.get(put.class % 4) {
      some(name) => :class(name)
      none => :left_out
    }
  }

  places
}

fn expect_kept(places: Places, classes: Classes) {
  for name in own_names.filter(it => places.of.values().has(:class(it))) {
    hers = places.of.keys().filter(letter => places.of[letter] == :class(name))
    expect classes.members(:class(name)).sorted() == hers.sorted()
  }

  expect places.of.all((letter, place) => place != :left_out or not classes.class_of.has(letter))
}

test "whatever she places, it's kept, the slider's count is right and the exports keep the tolerance" (
  strokes: List<Stroke>,
  left: List<Put>,
  right: List<Put>,
  tolerance: Tolerance,
  is_regrouping: Bool,
) {
  set_time_limit(2m)
  (pairs, alphabet) = (painted(strokes), Alphabet.of(names))
  grid = Grid(pairs, alphabet, left: placed(left), right: placed(right))
  searched = if is_regrouping { Grid(pairs, alphabet, left: placed(right)) } else { grid }
  step = climb(searched)[tolerance]
  condensed = condense(pairs, [], Verdicts(), step.draft(grid), tolerance)
  expect_kept(placed(left), condensed.kerning.left)
  expect_kept(placed(right), condensed.kerning.right)
  expect is_regrouping or condensed.kerning.rules.size == step.rule_count
  for rebuilt in exported(condensed, pairs, alphabet) {
    expect moves(pairs, rebuilt, beyond: tolerance) == []
  }
}
