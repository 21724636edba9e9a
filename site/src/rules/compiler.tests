// Reads the exports as a font compiler would, and shares no code with the page's own expansion.
import ./pairs { Pair, Pairs, Units }

pub fn compiled(features: Str) -> Pairs {
  var classes = Map<Text, List<Text>>(), pairs = Pairs()

  // The class pairs share one subtable, in which a glyph can be in only one class on each side.
  var left_owners = Map<Text, Text>(), right_owners = Map<Text, Text>()
  for line in features.lines() {
    words = line.replace(";", "").replace("\\", "").words().list().map(word => Text(word))
    if words is [name, "=", ..] {
      classes[name] = words[2..].map(word => unbracketed(word))
      continue
    }

    if words is not ["pos", ..] | ["enum", "pos", ..] { continue }
    [left, right, number] = words[words.size - 3..] else panic("a rule has three parts")
    lefts = classes.get(left) else [unbracketed(left)]
    rights = classes.get(right) else [unbracketed(right)]
    if words[0] == "pos" and (left[0] is '@' | '[' or right[0] is '@' | '[') {
      expect lefts.all(glyph => left_owners.get_or_insert(glyph, left) == left)
      expect rights.all(glyph => right_owners.get_or_insert(glyph, right) == right)
    } else {
      expect left_owners.is_empty()
    }

    value: Units = number.to_int() else panic("a rule ends in a number")
    for first in lefts {
      for second in rights {
        _ = pairs.get_or_insert(Pair { left: first, right: second }, value)
      }
    }
  }

  pairs
}

fn unbracketed(word: Str) -> Text { word.replace("[", "").replace("]", "") }

// Reads a UFO's two files, in which a glyph's own rule beats its group's, and the left side's
// comes first.
pub fn compiled_ufo(groups: Str, kerning: Str) -> Pairs {
  var members = Map<Text, List<Text>>(), group = ""
  for line in groups.lines() {
    if inside("key", line) is some(name) { group = name }
    if inside("string", line) is some(glyph) { members.get_or_insert(group, []).push(glyph) }
  }

  var rules = List<(Text, Text, Units)>(), first = "", latest = ""
  for line in kerning.lines() {
    if inside("key", line) is some(name) { latest = name }
    if line.trim() == "<dict>" { first = latest }
    if inside("integer", line) is some(number) {
      rules.push((first, latest, number.to_int() else panic("that's no integer")))
    }
  }

  var pairs = Pairs()
  for (lefts, rights, value) in rules.sorted_by(it => (members.has(it.0), members.has(it.1))) {
    for left in members.get(lefts) else [lefts] {
      for right in members.get(rights) else [rights] {
        _ = pairs.get_or_insert(Pair { left, right }, value)
      }
    }
  }

  pairs
}

fn inside(tag: Str, line: Str) -> Text? {
  try (try line.trim().strip_prefix("<{tag}>")).strip_suffix("</{tag}>")
}

pub fn compiled_flat(list: Str) -> Pairs {
  var pairs = Pairs()
  for line in list.lines() {
    [left, right, number] = line.words().list() else panic("a line has three parts")
    pairs[Pair { left, right }] = number.to_int() else panic("a line ends in a number")
  }

  pairs
}
