// The letters that the font has, by the list and the character set, and which of them a class's
// spelling means.
import ./apart { is_apart_as_given }
import ./coverage { Coverage }
import ./glyph_list { Twins }
import ./names { Naming }
import ./renaming { Renaming }
import ./spelling { as_glyph_name }

pub type Repertoire {
  pub readonly renaming: Renaming,
  // Each name that the list has or gives, with the one that it's exported under.
  listed: Map<Text, Text>,
  // The character set's other letters. The alphabet has only those that can be checked.
  missing: Set<Text>,
}

pub fn Repertoire.new(naming: Naming, renaming: Renaming, coverage: Coverage) -> Repertoire {
  var listed = Map.of(naming.names, name => (name, name))
  for written, name in naming.name_of {
    if as_glyph_name(written) is some(glyph) { listed[glyph] = name }
  }

  Repertoire { renaming, listed, missing: Set.of(coverage.missing(naming.names)) }
}

pub fn Repertoire.has(self, letter: Str) -> Bool { @listed.has(letter) or @missing.has(letter) }

// The present name of the letter whose place was saved under this spelling.
pub fn Repertoire.present_name(self, saved: Text) -> Text {
  if @listed.get(saved) is some(name) { return name }
  if as_glyph_name(saved) is not none { return @renaming.name_now(saved) }

  // A typed Ț that's waiting goes with uni021A, as it does in a list.
  name = @renaming.alphabet.name_of(saved)
  twins =
    Twins.all.first_where(it => it.named == name and not @renaming.joined.has(it)) else return name
  if @has(name) { name } else { twins.coded }
}

// What to save a place under, for each of the spellings that the designer gives together. A letter
// that isn't listed keeps her spelling, since it may turn up as a glyph that's apart.
pub fn Repertoire.to_save(self, spellings: [Text]) -> List<Text> {
  given = spellings.map(written => Text(as_glyph_name(written) else written))
  given.map(written => {
    letter = @present_name(written)
    if @listed.has(letter) { return letter }

    usual = @renaming.alphabet.name_of(written)
    kept_apart = @renaming.kept_apart
    is_apart = is_apart_as_given(written, given, kept_apart) or kept_apart.has(usual)
    if @listed.has(usual) and not is_apart { usual } else { written }
  })
}
