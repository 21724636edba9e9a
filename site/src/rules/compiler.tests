// Reads a feature file as a font compiler would, and shares no code with the page's own expansion.
import ./pairs { Pair, Pairs, Units }

pub fn compiled(features: Str) -> Pairs {
  var classes = Map<Text, List<Text>>(), pairs = Pairs()

  // The class pairs share one subtable, in which a glyph can be in only one class on each side.
  var left_owners = Map<Text, Text>(), right_owners = Map<Text, Text>()
  for line in features.lines() {
    words = line.replace(";", "").replace("\\", "").words().list().map(word => Text(word))
    if words is [name, "=", ..] {
      classes[name] = words[2..].map(word => unbracketed(word))
      continue
    }

    if words is not ["pos", ..] | ["enum", "pos", ..] { continue }
    [left, right, number] = words[words.size - 3..] else panic("a rule has three parts")
    lefts = classes.get(left) else [unbracketed(left)]
    rights = classes.get(right) else [unbracketed(right)]
    if words[0] == "pos" and (left[0] is '@' | '[' or right[0] is '@' | '[') {
      expect lefts.all(glyph => left_owners.get_or_insert(glyph, left) == left)
      expect rights.all(glyph => right_owners.get_or_insert(glyph, right) == right)
    } else {
      expect left_owners.is_empty()
    }

    value: Units = number.to_int() else panic("a rule ends in a number")
    for first in lefts {
      for second in rights {
        _ = pairs.get_or_insert(Pair { left: first, right: second }, value)
      }
    }
  }

  pairs
}

fn unbracketed(word: Str) -> Text { word.replace("[", "").replace("]", "") }
