// Reads the exports as a font compiler would, and shares no code with the page's own expansion.
import ./pairs { Pair, Pairs, Units }

pub fn compiled(features: Str) -> Pairs {
  var classes = Map<Text, List<Text>>(), pairs = Pairs()

  // The class pairs share one subtable, in which a glyph can be in only one class on each side.
  var left_owners = Map<Text, Text>(), right_owners = Map<Text, Text>()
  for line in features.lines() {
    words = line.replace(";", "").replace("\\", "").words().list().map(word => Text(word))
    if words is [name, "=", ..] {
      expect not classes.has(name)
      classes[name] = words[2..].map(word => unbracketed(word))
      continue
    }

    if words is not ["pos", ..] | ["enum", "pos", ..] { continue }
    [left, right, number] = words[words.size - 3..] else panic("a rule has three parts")
    expect [left, right].all(operand => classes.has(operand) == operand.starts_with("@"))
    lefts = classes.get(left) else [unbracketed(left)]
    rights = classes.get(right) else [unbracketed(right)]
    if words[0] == "pos" and (left[0] is '@' | '[' or right[0] is '@' | '[') {
      expect lefts.all(glyph => left_owners.get_or_insert(glyph, left) == left)
      expect rights.all(glyph => right_owners.get_or_insert(glyph, right) == right)
    } else {
      expect left_owners.is_empty()
    }

    value: Units = number.to_int() else panic("a rule ends in a number")
    for first in lefts {
      for second in rights {
        _ = pairs.get_or_insert(Pair { left: first, right: second }, value)
      }
    }
  }

  pairs
}

fn unbracketed(word: Str) -> Text { word.replace("[", "").replace("]", "") }

// Reads a UFO's two files, in which a glyph's own rule beats its group's, and the left side's
// comes first.
pub fn compiled_ufo(groups: Str, kerning: Str) -> Pairs {
  var members = Map<Text, List<Text>>(), group = "", grouped = Set<(Text, Text)>()
  for line in plist_lines(groups) {
    if inside("key", line) is some(name) {
      expect side_of(name) != "" and not members.has(name)
      members[name] = []
      group = name
    }

    if inside("string", line) is some(glyph) {
      // A glyph is in at most one group on each side.
      expect grouped.add((side_of(group), glyph))
      members[group].push(glyph)
    }
  }

  var rules = List<(Text, Text, Units)>(), first = "", latest = ""
  var firsts = Set<Text>(), seconds = Set<Text>()
  for line in plist_lines(kerning) {
    if inside("key", line) is some(name) { latest = name }

    // A dictionary has each key once, and a group only counts on its own side.
    if line.trim() == "<dict>" {
      expect firsts.add(latest) and side_of(latest) == if members.has(latest) { "1" } else { "" }
      first = latest
      seconds.clear()
    }

    if inside("integer", line) is some(number) {
      expect seconds.add(latest) and side_of(latest) == if members.has(latest) { "2" } else { "" }
      rules.push((first, latest, number.to_int() else panic("that's no integer")))
    }
  }

  var pairs = Pairs()
  for (lefts, rights, value) in rules.sorted_by(it => (members.has(it.0), members.has(it.1))) {
    for left in members.get(lefts) else [lefts] {
      for right in members.get(rights) else [rights] {
        _ = pairs.get_or_insert(Pair { left, right }, value)
      }
    }
  }

  pairs
}

// It's "1" for a group on the left, "2" for one on the right, and empty for a glyph.
fn side_of(name: Str) -> Text { (name.strip_prefix("public.kern") else "").cut('.').0 }

// The lines inside a plist's outer dictionary, whose tags have to be closed in order.
fn plist_lines(plist: Str) -> List<Text> {
  lines = plist.lines().map(line => Text(line.trim()))
  expect lines[2..4] == [`<plist version="1.0">`, "<dict>"]
  expect lines[lines.size - 2..] == ["</dict>", "</plist>"]

  body = lines[4..lines.size - 2]
  var open: Text? = none
  for line in body {
    if line is "<dict>" | "<array>" {
      expect open is none
      open = line
    } else if line.starts_with("</") {
      expect open.take() == line.replace("/", "")
    }
  }

  expect open is none
  body
}

fn inside(tag: Str, line: Str) -> Text? {
  try (try line.trim().strip_prefix("<{tag}>")).strip_suffix("</{tag}>")
}

pub fn compiled_flat(list: Str) -> Pairs {
  var pairs = Pairs()
  for line in list.lines() {
    [left, right, number] = line.words().list() else panic("a line has three parts")
    expect not pairs.has(Pair { left, right })
    pairs[Pair { left, right }] = number.to_int() else panic("a line ends in a number")
  }

  pairs
}
