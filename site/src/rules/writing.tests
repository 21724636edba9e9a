import ./approval { Verdicts, condense }
import ./classes { Classes }
import ./compiler { compiled }
import ./drafting { draft }
import ./grid { Grid }
import ./helpers {
  Name, Nudge, Stroke, alphabet_of, classes_of, exported, names, painted, pairs_of,
}
import ./pairs { Units }
import ./tolerance { moves }

fn written(format: Format, pairs: Pairs) -> Text {
  alphabet = alphabet_of(pairs)
  (left, right) = (classes_of(["A Aacute Agrave"]), classes_of(["V W Y Yacute"]))
  drafted = draft(Grid(pairs, alphabet), left, right, 0)
  write(format, condense(pairs, [], Verdicts(), drafted, 0), pairs, alphabet)
}

const block = "A Aacute Agrave: V W Y Yacute -80"

test "a feature file has its exceptions first" {
  pairs = pairs_of([block, "A Aacute: W -70", "Agrave: W -70", "A: Y 0", "mark: V W Y Yacute 5"])
  expect written(:features, pairs) == """
    @L_A = [A Aacute Agrave];
    @R_V = [V W Y Yacute];

    feature kern \{
      # Single pairs
      pos A Y 0;
      # Exceptions for one letter after a class
      enum pos @L_A W -70;
      # Class pairs
      pos @L_A @R_V -80;
      pos [\\mark] @R_V 5;
    } kern;

    """
}

fn body(format: Format, pairs: Pairs) -> Text {
  written(format, pairs).lines()[3..].map(line => line.trim()).join("")
}

test "a UFO's two files name the same groups" {
  pairs = pairs_of([block, "A: Y 0"])
  expect body(:groups, pairs)
    == "<dict><key>public.kern1.A</key>"
      + "<array><string>A</string><string>Aacute</string><string>Agrave</string></array>"
      + "<key>public.kern2.V</key>"
      + "<array><string>V</string><string>W</string><string>Y</string><string>Yacute</string></array></dict></plist>"
  expect body(:kerning, pairs)
    == "<dict>"
      + "<key>public.kern1.A</key><dict><key>public.kern2.V</key><integer>-80</integer></dict>"
      + "<key>A</key><dict><key>Y</key><integer>0</integer></dict></dict></plist>"
}

expect written(:pairs, pairs_of(["T: o -70", "A: o 0", "A: T -60"])) == "A T -60\nA o 0\nT o -70\n"

test "the flat list has a zero only where one was written and the pair ends at zero" {
  settled = pairs_of(["A: T V W 0", "A: Y 3"])
  expanded = pairs_of(["A: V -2", "A: W Y o 0"])
  condensed = Condensed { kerning: Kerning {}, expanded }
  expect write(:pairs, condensed, settled, alphabet_of(settled)) == "A T 0\nA V -2\nA W 0\n"
}

test "a font built from the feature file has every pair that was listed, and no other" (
  strokes: List<Stroke>,
) {
  pairs = painted(strokes)
  expect moves(pairs, compiled(written(:features, pairs))) == []
}

test "a row's exception beats a column's in the feature file too" {
  pairs = pairs_of([block, "A Aacute: W -70", "Agrave: V W Y Yacute -20"])
  text = written(:features, pairs)
  expect text.contains("enum pos Agrave @R_V -20;") and text.contains("enum pos @L_A W -70;")
  expect moves(pairs, compiled(text)) == []
}

data Rule {
  left: Name,
  right: Name,
  is_for_left_class: Bool,
  is_for_right_class: Bool,
  tens: Nudge,
}

test "every export says just what the rules do, however they overlap" (rules: List<Rule>) {
  var kerning = Kerning {
    left: classes_of(["A Aacute Agrave", "V W Y"]),
    right: classes_of(["V Y Yacute", "o oacute A"]),
  }

  for rule in rules {
    (left, right) = (names[rule.left], names[rule.right])
    scope = Scope {
      left: if rule.is_for_left_class { kerning.left.party_of(left) } else { :letter(left) },
      right: if rule.is_for_right_class { kerning.right.party_of(right) } else { :letter(right) },
    }

    kerning.rules[scope] = 10 * rule.tens
  }

  expanded = kerning.expand()
  for pairs in exported(Condensed { kerning, expanded }, Pairs(), Alphabet.of(names)) {
    expect moves(expanded, pairs) == []
  }
}

test "a class's rules are sorted by its first letter, and not by its name" {
  scopes =
    [Party.letter("V"), :class("A"), :class("o")].map(left => Scope { left, right: :letter("W") })
  kerning = Kerning {
    left: Classes { class_of: Map.of_pairs([("Y", "A"), ("Aacute", "o"), ("oacute", "o")]) },
    rules: Map.of(scopes, scope => (scope, Units(-10))),
  }

  expect scopes_of(kerning, Alphabet.of(names)).map(scope => party_name(:left, scope.left))
    == ["@L_o", "V", "@L_A"]
}
