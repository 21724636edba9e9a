// Stage 2 gives each letter one name, however many ways the list spells it.
import fields
import ./glyph_list { Twins }
import ./pairs { Pair }
import ./reading { Entry }
import ./spelling

// A spelling that isn't the usual one for its letter, or that has a twin in the list.
pub data Variant {
  spelling: Text,
  name: Text,
  uses: Int,
  // The name that it would have if it were kept apart. Á and /Aacute have none of their own.
  own_name: Text?,
  is_apart: Bool,
  // If it's one of two twins that are both listed, they're joined or kept apart together.
  twins: Twins? = none,
}

pub Variant is fields.Fields

pub fn Variant.read_as(self) -> Str {
  if @is_apart and @own_name is some(name) { name } else { @name }
}

// `name_of` has the name that each spelling ends up with.
pub data Naming {
  entries: List<Entry>,
  name_of: Map<Text, Text>,
  names: List<Text>,
  variants: List<Variant>,
}

// `kept_apart` has the spellings that the designer says are glyphs of their own. Twins that are
// both listed start apart, and `joined` has those that she says are one glyph.
pub fn unify(entries: [Entry], kept_apart: Set<Text>, joined: Set<Twins>) -> Naming {
  var uses = Map<Text, Int>()
  for entry in entries {
    uses.increment(entry.pair.left)
    uses.increment(entry.pair.right)
  }

  namer = Namer { uses, kept_apart, joined }
  var name_of = Map<Text, Text>(), names = Set<Text>(), variants = List<Variant>()
  for standard, spellings in uses.keys().group_by(letter_of) {
    name = namer.main_name(spellings) else standard
    names.add(name)
    for written in spellings {
      variant = namer.variant(written, name)
      name_of[written] = variant.read_as()
      names.add(variant.read_as())
      if written != name or variant.twins is not none { variants.push(variant) }
    }
  }

  renamed = entries.map(entry => Entry {
    ..entry,
    pair: Pair { left: name_of[entry.pair.left], right: name_of[entry.pair.right] },
  })

  Naming { entries: renamed, name_of, names: names.keys(), variants }
}

// The letter that a spelling means, by its standard name.
fn letter_of(written: Text) -> Text { spelling.standard_name(written) else written }

// `uses` has how often the list has each spelling.
data Namer { uses: Map<Text, Int>, kept_apart: read Set<Text>, joined: read Set<Twins> }

// The twins that this glyph name is one of, if the list has them both.
fn Namer.twins_of(self, glyph: Str) -> Twins? {
  Twins.all.first_where(
    it => (glyph == it.named or glyph == it.coded) and @lists(it.named) and @lists(it.coded)
  )
}

fn Namer.lists(self, glyph: Str) -> Bool {
  @uses.any((written, _) => spelling.as_glyph_name(written) == glyph)
}

fn Namer.is_apart(self, written: Str) -> Bool {
  glyph = spelling.as_glyph_name(written) else return false
  if @twins_of(glyph) is some(twins) { not @joined.has(twins) } else { @kept_apart.has(glyph) }
}

// The name that a letter's spellings take unless they're kept apart, if any is a glyph name.
fn Namer.main_name(self, spellings: [Text]) -> Text? {
  // A character's code is the same in every font, so Ț goes with the twin that's named by it.
  for written in spellings {
    glyph = spelling.as_glyph_name(written) else continue
    if @twins_of(glyph)?.coded == glyph and @is_apart(written) { return glyph }
  }

  // A name that's kept apart mustn't take in the others, however often it's used.
  favorite(spellings.filter(written => not @is_apart(written)), @uses)
    else favorite(spellings, @uses)
}

// How a spelling is read, where `name` is its letter's main name.
fn Namer.variant(self, written: Text, name: Text) -> Variant {
  glyph = spelling.as_glyph_name(written)
  twins = if glyph is some(it) { @twins_of(it) } else { none }
  own_name: Text? = if glyph is some(it) and (it != name or twins is not none) { it } else { none }
  Variant {
    spelling: written,
    name,
    uses: @uses[written],
    own_name,
    is_apart: own_name is not none and @is_apart(written),
    twins,
  }
}

// The glyph name that's used most is likely the one in the font, which an export has to match.
fn favorite(spellings: [Text], uses: Map<Text, Int>) -> Text? {
  var votes = Map<Text, Int>()
  for written in spellings {
    if spelling.as_glyph_name(written) is some(name) {
      votes.get_or_insert(name, 0) += uses[written]
    }
  }

  votes.keys().min_by(name => -votes[name])
}
