// Stage 2 gives each letter one name, however many ways the list spells it.
import fields
import ./pairs { Pair }
import ./reading { Entry }
import ./spelling

// A spelling that isn't the usual one for its letter.
pub data Variant {
  spelling: Text,
  name: Text,
  uses: Int,
  // The name that it would have if it were kept apart. Á and /Aacute have none of their own.
  own_name: Text?,
  is_apart: Bool,
}

pub Variant is fields.Fields

pub fn Variant.read_as(self) -> Str {
  if @is_apart and @own_name is some(name) { name } else { @name }
}

pub data Naming { entries: List<Entry>, names: List<Text>, variants: List<Variant> }

// `kept_apart` has the spellings that the designer says are glyphs of their own.
pub fn unify(entries: [Entry], kept_apart: Set<Text>) -> Naming {
  var uses = Map<Text, Int>()
  for entry in entries {
    uses.increment(entry.pair.left)
    uses.increment(entry.pair.right)
  }

  var name_of = Map<Text, Text>(), names = Set<Text>(), variants = List<Variant>()
  for standard, spellings in uses.keys().group_by(it => spelling.standard_name(it) else it) {
    name = favorite(spellings, uses) else standard
    names.add(name)
    for written in spellings {
      own_name = spelling.as_glyph_name(written) else name
      is_apart = own_name != name and kept_apart.has(own_name)
      name_of[written] = if is_apart { own_name } else { name }
      names.add(name_of[written])
      if written == name { continue }
      variants.push(Variant {
        spelling: written,
        name,
        uses: uses[written],
        own_name: if own_name == name { none } else { own_name },
        is_apart,
      })
    }
  }

  renamed = entries.map(entry => Entry {
    ..entry,
    pair: Pair { left: name_of[entry.pair.left], right: name_of[entry.pair.right] },
  })

  Naming { entries: renamed, names: names.keys(), variants }
}

// The glyph name that's used most is likely the one in the font, which an export has to match.
fn favorite(spellings: [Text], uses: Map<Text, Int>) -> Text? {
  var votes = Map<Text, Int>()
  for written in spellings {
    if spelling.as_glyph_name(written) is some(name) {
      votes.get_or_insert(name, 0) += uses[written]
    }
  }

  votes.keys().min_by(name => -votes[name])
}
