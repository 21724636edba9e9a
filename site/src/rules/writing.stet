// Stage 6 writes the result in the formats that font tools read. Every name has been through
// spelling.stet, so none has a character that would need escaping.
import ./alphabet { Alphabet }
import ./approval { Condensed }
import ./classes { Class, Party }
import ./kerning { Kerning, Scope }
import ./pairs { Pair, Pairs, Side, value_in }

pub table Format | file_name: Str {
  features       | "kern.fea"
  groups         | "groups.plist"
  kerning        | "kerning.plist"
  pairs          | "pairs.txt"
}

pub fn write(format: Format, condensed: Condensed, settled: Pairs, alphabet: Alphabet) -> Text {
  lines = match format {
    :features => feature_file(condensed.kerning, alphabet)
    :groups => plist(groups_entries(condensed.kerning))
    :kerning => plist(kerning_entries(condensed.kerning, alphabet))
    :pairs => flat_list(flat_pairs(condensed.expanded, settled), alphabet)
  }

  lines.map(line => line + "\n").join("")
}

// The rules in the alphabet's order, where a class goes by its first letter.
pub fn scopes_of(kerning: Kerning, alphabet: Alphabet) -> List<Scope> {
  (lefts, rights) = (kerning.left.leaders(), kerning.right.leaders())
  kerning.rules.keys()
    .sorted_by(scope => (rank(scope.left, lefts, alphabet), rank(scope.right, rights, alphabet)))
}

fn rank(party: Party, leaders: Map<Text, Text>, alphabet: Alphabet) -> Int {
  match party {
    :class(name) => alphabet.rank(leaders[name])
    :letter(name) => alphabet.rank(name)
  }
}

pub fn party_name(side: Side, party: Party) -> Text {
  match party {
    :class(name) => class_name(side, name)
    :letter(name) => name
  }
}

fn class_name(side: Side, name: Str) -> Text {
  if side == :left { "@L_{name}" } else { "@R_{name}" }
}

// In a feature file the first rule for a pair wins, so the most specific ones go first.
table Section | title: Str {
  single      | "Single pairs"
  row         | "Exceptions for one letter before a class"
  column      | "Exceptions for one letter after a class"
  general     | "Class pairs"
}

fn section_of(kerning: Kerning, scope: Scope) -> Section {
  if scope.left is :letter(_) and scope.right is :letter(_) { return :single }
  if not kerning.is_exception(scope) { return :general }
  if scope.left is :letter(_) { :row } else { :column }
}

fn feature_file(kerning: Kerning, alphabet: Alphabet) -> List<Text> {
  var lines = List<Text>()
  for side in Side.all {
    for class in kerning.classes(side).list() {
      lines.push("{class_name(side, class.name)} = [{class.letters.map(escaped).join(" ")}];")
    }
  }

  if not lines.is_empty() { lines.push("") }
  lines.push("feature kern \{")
  sections = scopes_of(kerning, alphabet).group_by(scope => section_of(kerning, scope))
  for section in Section.all {
    scopes = sections.get(section) else continue
    lines.push("  # {section.title}")
    for scope in scopes {
      command = if section is :row | :column { "enum pos" } else { "pos" }
      (left, right) = (operand(:left, scope.left, section), operand(:right, scope.right, section))
      lines.push("  {command} {left} {right} {kerning.rules[scope]};")
    }
  }

  lines + ["} kern;"]
}

fn operand(side: Side, party: Party, section: Section) -> Text {
  match party {
    :class(name) => class_name(side, name)
    :letter(name) => if section == :general { "[{escaped(name)}]" } else { escaped(name) }
  }
}

const keywords = Set.of(
  """
    anchor anchorDef anon anonymous base by contourpoint cursive device enum enumerate exclude_dflt
    feature from ignore include include_dflt language languagesystem ligature lookup lookupflag
    mark markClass nameid NULL parameters pos position required reversesub rsub script sub
    substitute subtable table useExtension valueRecordDef
    """.words()
    .list()
    .map(word => Text(word))
)

// A backslash says that a word is a glyph's name.
fn escaped(name: Text) -> Text {
  if keywords.has(name) { "\\{name}" } else { name }
}

fn ufo_name(side: Side, party: Party) -> Text {
  match party {
    :class(name) => "public.kern{if side == :left { 1 } else { 2 }}.{name}"
    :letter(name) => name
  }
}

fn groups_entries(kerning: Kerning) -> List<Text> {
  var lines = List<Text>()
  for side in Side.all {
    for class in kerning.classes(side).list() {
      lines.push("<key>{ufo_name(side, :class(class.name))}</key>")
      lines.append(element("array", class.letters.map(letter => "<string>{letter}</string>")))
    }
  }

  lines
}

fn kerning_entries(kerning: Kerning, alphabet: Alphabet) -> List<Text> {
  var lines = List<Text>()
  for left, scopes in scopes_of(kerning, alphabet).group_by(scope => scope.left) {
    lines.push("<key>{ufo_name(:left, left)}</key>")
    entries = scopes.flat_map(scope => [
      "<key>{ufo_name(:right, scope.right)}</key>",
      "<integer>{kerning.rules[scope]}</integer>",
    ])
    lines.append(element("dict", entries))
  }

  lines
}

fn plist(entries: [Text]) -> List<Text> {
  opening: List<Text> = [
    `<?xml version="1.0" encoding="UTF-8"?>`,
    `<!DOCTYPE plist PUBLIC "-//Apple//DTD PLIST 1.0//EN" "http://www.apple.com/DTDs/PropertyList-1.0.dtd">`,
    `<plist version="1.0">`,
  ]
  opening + element("dict", entries) + ["</plist>"]
}

fn element(tag: Str, inside: [Text]) -> List<Text> {
  ["<{tag}>"] + inside.map(line => "  {line}") + ["</{tag}>"]
}

// A zero that was written out is kept, or it would be a missing pair once it's pasted back.
fn flat_pairs(expanded: Pairs, settled: Pairs) -> Pairs {
  claim every pair: Pair { value_in(result, pair) == value_in(expanded, pair) }
  claim every pair: Pair {
    result.has(pair) == (value_in(expanded, pair) != 0 or settled.get(pair) == some(0))
  }

  // If nothing has moved, these are just the settled pairs.
  claim if every pair: Pair { value_in(expanded, pair) == value_in(settled, pair) } {
    every pair: Pair { result.get(pair) == settled.get(pair) }
  }

  var flat = expanded
  flat.retain((_, value) => value != 0)
  for pair, value in settled {
    if value == 0 and not flat.has(pair) { flat[pair] = 0 }
  }

  flat
}

fn flat_list(pairs: Pairs, alphabet: Alphabet) -> List<Text> {
  pairs.keys()
    .sorted_by(pair => alphabet.rank_pair(pair))
    .map(pair => "{pair.left} {pair.right} {pairs[pair]}")
}
