// Judges why an accented letter is spaced differently from its plain one.
import unicode
import ./alphabet { Alphabet }
import ./pairs { Pair, Side, Units, distance }

// They're in order of urgency.
pub table Suspicion | label: Str                    | is_likely: Bool {
  outnumbered       | "Plain pair may be the slip"  | false
  disputed          | "Plain value in doubt"        | false
  disputed_room     | "In doubt, or deliberate"     | false
  slip              | "Typing slip"                 | true
  forgotten         | "Forgotten"                   | true
  gap               | "Missing pairs"               | true
  drift             | "Inconsistent"                | true
  reshaped          | "Unkerned, but another shape" | false
  stray             | "Only with the accent"        | false
  deliberate        | "Perhaps deliberate"          | false
  dependent         | "Depends on another pair"     | false
}

// Less than this makes no room for an accent, and is more likely left over from an older value.
const least_clearance = 15

// Glyphs that hang over a lowercase letter, where its accent would be.
const overhanging = "TVWYFPfЃГТУΓΤΥ’”‘“'\"*?!)]}"

// The accent or stroke of these sticks out on one side, and so changes how they fit there.
const protruding_before = "ďľťĽŀĿąęįųĄĘĮơưƠƯłđŦ"
const protruding_after = "ŁłĐÐĦħŦ"

// `pair` has the accented letter on `side`. `listed` is its value, and `usual` is the plain one's.
pub fn judge(
  alphabet: Alphabet,
  pair: Pair,
  side: Side,
  listed: Units?,
  usual: Units,
) -> Suspicion {
  is_tight_spot = needs_room(alphabet, pair, side)
  value = listed else return if is_tight_spot and usual < 0 { :deliberate } else { :gap }

  // Nobody writes out a zero by accident.
  if value == 0 { return :deliberate }
  if usual == 0 and value < 0 { return :stray }
  if is_slip(value, usual) { return :slip }

  is_room = value > usual and distance(value, usual) >= least_clearance
  if is_room and (is_tight_spot or value > 0) { :deliberate } else { :drift }
}

// Whether two values match except for a minus sign or a zero.
pub fn is_slip(value: Units, usual: Units) -> Bool {
  value != usual and (value == -usual or value == 10 * usual or 10 * value == usual)
}

// For a letter that has no pairs at all on one side. Ľ would collide if it were kerned as L is. Any
// other's pair is judged like any missing one, and what would be a gap was forgotten.
pub fn judge_unkerned(alphabet: Alphabet, pair: Pair, side: Side, usual: Units) -> Suspicion {
  if protrudes(alphabet, pair.on(side), side) { return :reshaped }

  suspicion = judge(alphabet, pair, side, none, usual)
  if suspicion == :gap { :forgotten } else { suspicion }
}

fn protrudes(alphabet: Alphabet, name: Str, side: Side) -> Bool {
  letter = alphabet.letters.get(name)?.text else return false
  protruding = if side == :left { protruding_before } else { protruding_after }
  protruding.contains(letter)
}

pub fn needs_room(alphabet: Alphabet, pair: Pair, side: Side) -> Bool {
  if protrudes(alphabet, pair.on(side), side) { return true }

  letter = alphabet.letters.get(pair.on(side))?.text else return false
  partner = alphabet.letters.get(alphabet.plain(pair.on(side.other())))?.text else return false
  overhanging.contains(partner) and unicode.upper(letter) != letter and has_mark_above(letter)
}

fn has_mark_above(letter: Str) -> Bool {
  unicode.nfd(letter).chars.list().any(c => c is '\u{300}'..='\u{314}')
}
