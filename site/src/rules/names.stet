// Stage 2 gives each letter one name, however many ways the list spells it.
import fields
import ./apart { is_apart_in_list, twins_among }
import ./glyph_list { Twins }
import ./pairs { Pair }
import ./reading { Entry }
import ./spelling { as_glyph_name }

part proofs/names

// A spelling that isn't the usual one for its letter, or that has a twin in the list.
pub data Variant {
  spelling: Text,
  name: Text,
  uses: Int,
  // The name that it would have if it were kept apart. Á and /Aacute have none of their own.
  own_name: Text?,
  is_apart: Bool,
  // If it's one of two twins that are both listed, they're joined or kept apart together.
  twins: Twins? = none,
}

pub Variant is fields.Fields

pub fn Variant.read_as(self) -> Str {
  if @is_apart and @own_name is some(name) { name } else { @name }
}

// `name_of` has the name that each spelling ends up with.
pub data Naming {
  entries: List<Entry>,
  name_of: Map<Text, Text>,
  names: List<Text>,
  variants: List<Variant>,
}

spec fn is_listed(entries: [Entry], written: Str) -> Bool {
  any entry in entries { entry.pair.left == written or entry.pair.right == written }
}

// The list has this glyph name, with or without a slash.
spec fn has_glyph(entries: [Entry], glyph: Str) -> Bool {
  any entry in entries {
    as_glyph_name(entry.pair.left) == glyph or as_glyph_name(entry.pair.right) == glyph
  }
}

spec fn is_twin(entries: [Entry], glyph: Str, twins: Twins) -> Bool {
  (glyph == twins.named or glyph == twins.coded)
    and has_glyph(entries, twins.named)
    and has_glyph(entries, twins.coded)
}

// Twins are apart unless they're joined, and any other glyph name is apart if it's kept so.
spec fn stands_apart(
  written: Str,
  entries: [Entry],
  kept_apart: Set<Text>,
  joined: Set<Twins>,
) -> Bool {
  glyph = as_glyph_name(written) else return false
  if is_twin(entries, glyph, :capital) { return not joined.has(:capital) }
  if is_twin(entries, glyph, :lowercase) { return not joined.has(:lowercase) }
  kept_apart.has(glyph)
}

spec fn is_a_name_for(letter: Text, name: Text, name_of: Map<Text, Text>) -> Bool {
  if every written, _ in name_of {
    letter_of(written) != letter or as_glyph_name(written) is none
  } {
    name == letter
  } else {
    any written, _ in name_of {
      letter_of(written) == letter and as_glyph_name(written) == name
    }
  }
}

// `kept_apart` has the spellings that the designer says are glyphs of their own. Twins that are
// both listed start apart, and `joined` has those that she says are one glyph.
pub fn unify(entries: [Entry], kept_apart: Set<Text>, joined: Set<Twins>) -> Naming {
  // Every line stays where it is, with its value, and a spelling is always given the same name.
  claim result.entries.size == entries.size
  claim every at, entry in entries {
    result.entries[at].line == entry.line
      and result.entries[at].value == entry.value
      and result.name_of.get(entry.pair.left) == result.entries[at].pair.left
      and result.name_of.get(entry.pair.right) == result.entries[at].pair.right
  }

  claim every written, _ in result.name_of { is_listed(entries, written) }

  // A glyph that's apart keeps its own name.
  claim every written, name in result.name_of {
    if stands_apart(written, entries, kept_apart, joined) { as_glyph_name(written) == name }
  }

  // No other glyph is merged into it, except that a twin's code takes the letter's other spellings.
  claim every written, name in result.name_of {
    every other, other_name in result.name_of {
      if stands_apart(written, entries, kept_apart, joined) and other_name == name {
        as_glyph_name(other) is none
          or as_glyph_name(other) == name
          or any twins: Twins { is_twin(entries, name, twins) and name == twins.coded }
      }
    }
  }

  // All the other spellings of a letter share one name.
  claim every written, name in result.name_of {
    every other, other_name in result.name_of {
      letter_of(other) != letter_of(written)
        or other_name == name
        or stands_apart(written, entries, kept_apart, joined)
        or stands_apart(other, entries, kept_apart, joined)
    }
  }

  // A name is one that the list has for that letter. Only a letter with none gets its standard one.
  claim every written, name in result.name_of {
    is_a_name_for(letter_of(written), name, result.name_of)
  }

  // A line never goes to another letter. That a standard name means its own letter is only tested.
  claim every written, name in result.name_of {
    name == letter_of(written) or if letter_of(name) returns meant { meant == letter_of(written) }
  }

  // Nothing is renamed unseen, and the Names stage shows the name that's really used.
  claim every written, name in result.name_of {
    name == written or any variant in result.variants { variant.spelling == written }
  }

  claim every variant in result.variants {
    result.name_of.get(variant.spelling) == variant.read_as()
  }

  claim every _, name in result.name_of { result.names.has(name) }

  namer = Namer { uses: uses_in(entries), kept_apart, joined }
  proof namer_follows_the_list(namer, entries)

  letters = namer.letters()
  var name_of = Map<Text, Text>(), names = Set<Text>(), variants = List<Variant>()
  for _, letter in letters {
    invariant every written, name in name_of { is_named(namer, letters, written, name) }
    invariant is_shown(name_of, names, variants)

    names.add(letter.name)
    for written in letter.spellings {
      invariant every done, given in name_of { is_named(namer, letters, done, given) }
      invariant is_shown(name_of, names, variants)

      variant = namer.variant(written, letter.name)
      prove is_named(namer, letters, written, Text(variant.read_as()))
      prove if name_of.get(written) is some(given) { given == variant.read_as() }
      name_of[written] = variant.read_as()
      names.add(variant.read_as())
      if written != letter.name or variant.own_name is not none { variants.push(variant) }
    }
  }

  renamed = entries.map(entry => Entry {
    ..entry,
    pair: Pair { left: name_of[entry.pair.left], right: name_of[entry.pair.right] },
  })

  proof each_name_is_its_letters(namer, letters, name_of)
  proof nothing_joins_a_glyph_apart(namer, letters, name_of)
  proof glyph_names_keep_their_letters(name_of)
  prove every name: Text { names.keys().has(name) == names.has(name) }
  prove every _, name in name_of { names.has(name) }
  Naming { entries: renamed, name_of, names: names.keys(), variants }
}

// Each of the list's glyph names that's exported under another, with that one, in the list's order.
pub fn merged_names(entries: [Entry], name_of: Map<Text, Text>) -> Map<Text, Text> {
  claim every glyph, name in result {
    glyph != name
      and any written, given in name_of { as_glyph_name(written) == glyph and given == name }
  }

  claim every written, name in name_of {
    if is_listed(entries, written) and as_glyph_name(written) is some(glyph) and glyph != name {
      result.has(glyph)
    }
  }

  uses = uses_in(entries)
  var merged = Map<Text, Text>()
  for written, _ in uses {
    invariant every done, _ in uses {
      if not _rest.has(done) and as_glyph_name(done) is some(it) {
        name_of.get(done) == it or merged.has(it)
      }
    }

    glyph = as_glyph_name(written) else continue
    if glyph != name_of[written] { merged[glyph] = name_of[written] }
  }

  merged
}

// How often the list has each spelling.
fn uses_in(entries: [Entry]) -> Map<Text, Int> {
  claim every written: Text { result.has(written) == is_listed(entries, written) }

  var uses = Map<Text, Int>()
  for entry in entries {
    uses.increment(entry.pair.left)
    uses.increment(entry.pair.right)
  }

  uses
}

// This is `group_by(letter_of)`, written out so that a proof knows that each of those calls
// returns.
fn by_letter(uses: Map<Text, Int>) -> Map<Text, List<Text>> {
  claim every written, _ in uses {
    result.get(letter_of(written)) is some(spellings) and spellings.has(written)
  }

  claim every standard, spellings in result {
    every written in spellings { uses.has(written) and letter_of(written) == standard }
  }

  claim every written, _ in uses { letter_of(written) returns _ }

  var groups = Map<Text, List<Text>>()
  for written, _ in uses {
    invariant every done, _ in uses { _rest.has(done) or letter_of(done) returns _ }
    invariant every done, _ in uses {
      _rest.has(done) or (groups.get(letter_of(done)) is some(spellings) and spellings.has(done))
    }

    invariant every standard, spellings in groups {
      every done in spellings { uses.has(done) and letter_of(done) == standard }
    }

    groups.get_or_insert(letter_of(written), []).push(written)
  }

  groups
}

// The letter that a spelling means, by its standard name.
fn letter_of(written: Text) -> Text { spelling.standard_name(written) else written }

data Namer { uses: Map<Text, Int>, kept_apart: read Set<Text>, joined: read Set<Twins> }

// The twins that this glyph name is one of, if the list has them both.
fn Namer.twins_of(self, glyph: Str) -> Twins? { twins_among(glyph, name => @lists(name)) }

fn Namer.lists(self, glyph: Str) -> Bool {
  @uses.any((written, _) => as_glyph_name(written) == glyph)
}

fn Namer.is_apart(self, written: Str) -> Bool {
  glyph = as_glyph_name(written) else return false
  is_apart_in_list(glyph, @twins_of(glyph), @kept_apart, @joined)
}

// A letter's spellings, and the name that they take unless they're apart.
data NamedLetter { name: Text, spellings: List<Text> }

// The list's letters, by their standard names.
fn Namer.letters(self) -> Map<Text, NamedLetter> {
  claim are_its_letters(self, result)
  claim every written, _ in @uses { letter_of(written) returns _ }

  groups = by_letter(@uses)
  var letters = Map<Text, NamedLetter>()
  for standard, spellings in groups {
    invariant every done, letter in letters {
      groups.get(done) == letter.spellings and has_its_name(self, done, letter)
    }

    letters[standard] = NamedLetter { name: @main_name(spellings) else standard, spellings }
  }

  prove every standard, _ in groups { letters.has(standard) }
  letters
}

// It's none if the letter is only ever typed.
fn Namer.main_name(self, spellings: [Text]) -> Text? {
  claim (result is none) == every written in spellings { as_glyph_name(written) is none }
  claim if result is some(name) {
    any written in spellings { as_glyph_name(written) == name }
  }

  claim if result is some(name) and @twins_of(name)?.coded != name {
    every written in spellings {
      if as_glyph_name(written) is not none and not @is_apart(written) {
        any source in spellings { as_glyph_name(source) == name and not @is_apart(source) }
      }
    }
  }

  // A character's code is the same in every font, so Ț goes with the twin that's named by it.
  for written in spellings {
    glyph = as_glyph_name(written) else continue
    if @twins_of(glyph)?.coded == glyph and @is_apart(written) { return glyph }
  }

  // A name that's kept apart mustn't take in the others, however often it's used.
  favorite(spellings.filter(written => not @is_apart(written)), @uses)
    else favorite(spellings, @uses)
}

// How a spelling is read, where `name` is its letter's main name.
fn Namer.variant(self, written: Text, name: Text) -> Variant {
  claim result.spelling == written and (result.own_name is not none or result.read_as() == name)
  claim if @is_apart(written) {
    as_glyph_name(written) == result.read_as()
  } else {
    result.read_as() == name
  }

  glyph = as_glyph_name(written)
  twins = if glyph is some(it) { @twins_of(it) } else { none }
  own_name: Text? = if glyph is some(it) and (it != name or twins is not none) { it } else { none }
  Variant {
    spelling: written,
    name,
    uses: @uses[written],
    own_name,
    is_apart: own_name is not none and @is_apart(written),
    twins,
  }
}

// The glyph name that's used most is likely the one in the font, which an export has to match.
fn favorite(spellings: [Text], uses: Map<Text, Int>) -> Text? {
  claim (result is none) == every written in spellings { as_glyph_name(written) is none }
  claim if result is some(name) {
    any written in spellings { as_glyph_name(written) == name }
  }

  var votes = Map<Text, Int>()
  for at, written in spellings {
    invariant every done in spellings[..at] { as_glyph_name(done) is none or not votes.is_empty() }
    invariant every name, _ in votes {
      any done in spellings { as_glyph_name(done) == name }
    }

    if as_glyph_name(written) is some(name) { votes.get_or_insert(name, 0) += uses[written] }
  }

  votes.keys().min_by(name => -votes[name])
}
