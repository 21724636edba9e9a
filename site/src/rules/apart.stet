// When a glyph name is *apart*: taken for a glyph of its own, and not for another name of its
// letter. One that the designer keeps apart is. Twins, such as Tcommaaccent and uni021A, may be two
// glyphs too, and there are three rules for them, since each caller has different evidence.
import ./glyph_list { Twins }

// In one list, twins are apart only if it has both, since one alone is just that font's name for
// the letter. Whether they're joined is then all that counts, even if an older project kept one
// apart. `listed_twins` has those that this glyph is one of, if the list has both.
pub fn is_apart_in_list(
  glyph: Str,
  listed_twins: Twins?,
  kept_apart: Set<Text>,
  joined: Set<Twins>,
) -> Bool {
  if listed_twins is some(twins) { not joined.has(twins) } else { kept_apart.has(glyph) }
}

// From one list to the next, twins are apart even if only one is listed. The other's lines may have
// just been deleted, and what was decided for it mustn't pass to the one that's left.
pub fn is_apart_across_edits(glyph: Str, kept_apart: Set<Text>, joined: Set<Twins>) -> Bool {
  kept_apart.has(glyph) or (twins_among(glyph, _ => true) is some(twins) and not joined.has(twins))
}

// Among the letters that are typed or pasted for classes, twins are apart only if both are given.
// One alone means whichever the list has, since it may come from a weight that's named otherwise.
pub fn is_apart_as_given(glyph: Str, given: [Text], kept_apart: Set<Text>) -> Bool {
  kept_apart.has(glyph) or twins_among(glyph, name => given.has(name)) is not none
}

// The twins that this glyph name is one of, if they're both there.
pub fn twins_among(glyph: Str, is_there: fn(Str) -> Bool) -> Twins? {
  Twins.all.first_where(
    it => (glyph == it.named or glyph == it.coded) and is_there(it.named) and is_there(it.coded)
  )
}
