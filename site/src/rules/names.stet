// Stage 2 gives each letter one name, however many ways the list spells it.
import fields
import ./glyph_list { Twins }
import ./pairs { Pair }
import ./reading { Entry }
import ./spelling

// A spelling that isn't the usual one for its letter, or that has a twin in the list.
pub data Variant {
  spelling: Text,
  name: Text,
  uses: Int,
  // The name that it would have if it were kept apart. Á and /Aacute have none of their own.
  own_name: Text?,
  is_apart: Bool,
  // If it's one of two twins that are both listed, they're joined or kept apart together.
  twins: Twins? = none,
}

pub Variant is fields.Fields

pub fn Variant.read_as(self) -> Str {
  if @is_apart and @own_name is some(name) { name } else { @name }
}

pub data Naming { entries: List<Entry>, names: List<Text>, variants: List<Variant> }

// `kept_apart` has the spellings that the designer says are glyphs of their own. Twins that are
// both listed start apart, and `joined` has those that she says are one glyph.
pub fn unify(entries: [Entry], kept_apart: Set<Text>, joined: Set<Twins>) -> Naming {
  var uses = Map<Text, Int>()
  for entry in entries {
    uses.increment(entry.pair.left)
    uses.increment(entry.pair.right)
  }

  var name_of = Map<Text, Text>(), names = Set<Text>(), variants = List<Variant>()
  for standard, spellings in uses.keys().group_by(it => spelling.standard_name(it) else it) {
    twins = Twins.all.first_where(it => it.named == standard and are_both_in(it, spellings))
    are_apart = twins is some(it) and not joined.has(it)

    // A character's code is the same in every font, so Ț goes with the twin that's named by it.
    name = if are_apart and twins is some(it) {
      Text(it.coded)
    } else {
      favorite(spellings, uses) else standard
    }

    names.add(name)
    for written in spellings {
      glyph_name = spelling.as_glyph_name(written)
      own_name = glyph_name else name
      is_twin = twins is some(it) and (glyph_name == it.named or glyph_name == it.coded)
      is_apart = if is_twin { are_apart } else { own_name != name and kept_apart.has(own_name) }
      name_of[written] = if is_apart { own_name } else { name }
      names.add(name_of[written])
      if written == name and not is_twin { continue }
      variants.push(Variant {
        spelling: written,
        name,
        uses: uses[written],
        own_name: if own_name == name and not is_twin { none } else { own_name },
        is_apart,
        twins: if is_twin { twins } else { none },
      })
    }
  }

  renamed = entries.map(entry => Entry {
    ..entry,
    pair: Pair { left: name_of[entry.pair.left], right: name_of[entry.pair.right] },
  })

  Naming { entries: renamed, names: names.keys(), variants }
}

fn are_both_in(twins: Twins, spellings: [Text]) -> Bool {
  [twins.named, twins.coded].all(name => spellings.any(it => spelling.as_glyph_name(it) == name))
}

// The glyph name that's used most is likely the one in the font, which an export has to match.
fn favorite(spellings: [Text], uses: Map<Text, Int>) -> Text? {
  var votes = Map<Text, Int>()
  for written in spellings {
    if spelling.as_glyph_name(written) is some(name) {
      votes.get_or_insert(name, 0) += uses[written]
    }
  }

  votes.keys().min_by(name => -votes[name])
}
