// Stage 1 reads the pasted list. A line that can't be read is reported, and never guessed at.
import unicode
import ./pairs { Pair, Units }
import ./spelling

// One line's pair, as it was spelled. Lines count from 1.
pub data Entry { line: Int, pair: Pair, value: Units }

pub table Fault | advice: Str {
  shape         | "Write two letters and then a number."
  number        | "The adjustment isn't a number."
  fraction      | "The adjustment isn't a whole number."
  too_large     | "A font can't hold an adjustment beyond 32,767."
  name          | "That isn't one letter or a glyph name."
  class         | "Classes aren't read. Paste their pairs one by one."
  number_sign   | "# starts a comment. For the glyph, write numbersign."
  heading       | "That word starts an AFM file's heading. For the glyph, put / before it."
}

pub data Skipped { line: Int, text: Text, fault: Fault }

pub data Reading { entries: List<Entry> = [], skipped: List<Skipped> = [] }

pub fn read_list(list: Str) -> Reading {
  var reading = Reading {}, letters = Set<Text>()
  for index, raw in list.replace("\u{feff}", "").replace("\u{a0}", " ").lines() {
    text = raw.trim()
    if is_filler(text) { continue }

    (pair, value) = read_line(text, edit letters) catch fault {
      reading.skipped.push(Skipped { line: index + 1, text, fault })
      continue
    }

    reading.entries.push(Entry { line: index + 1, pair, value })
  }

  reading
}

const afm_keys = Set.of(
  """
    Ascender CapHeight CharacterSet Comment Descender EncodingScheme EndCharMetrics EndComposites
    EndFontMetrics EndKernData EndKernPairs FamilyName FontBBox FontName FullName IsFixedPitch
    ItalicAngle Notice StartCharMetrics StartComposites StartFontMetrics StartKernData
    StartKernPairs StdHW StdVW UnderlinePosition UnderlineThickness Version Weight XHeight
    """.words()
    .list()
    .map(word => Text(word))
)

// Blank lines, comments, and what AFM and feature files put around their pairs.
fn is_filler(text: Str) -> Bool {
  match text.words().list() {
    [] => true
    ["C" | "CH", _, ";", _, ..] | ["CC", _, _, ";", ..] => true
    [first, ..] if afm_keys.has(first) => not could_end_pair(text[first.size..])
    ["feature", "kern", "\{"] | ["}", "kern;"] => true
    else => text.starts_with("#") and not could_end_pair(text[1..])
  }
}

// Whether this is a known letter and a number, so that what comes before it may be a glyph.
fn could_end_pair(rest: Str) -> Bool {
  line = "A{rest}"  // The A stands in for that glyph, in whichever layout the line has.
  (left, right, number) = fields_of(line) catch _ { return false }
  is_number(number)
    and left == "A"
    and spelling.text_of(spelling.standard_name(right) else "") is not none
}

// `letters` has the spellings that are known to be good, since a list repeats each one often.
fn read_line(text: Str, edit letters: Set<Text>) -> (Pair, Units) fails Fault {
  if text.starts_with("#") { fail Fault.number_sign }

  (left, right, number) = fields_of(text)
  for name in [left, right] {
    if letters.has(name) { continue }
    if fault_in_letter(name) is some(fault) { fail fault }
    letters.add(name)
  }

  (Pair { left, right }, read_units(number))
}

pub fn is_letter(word: Str) -> Bool { fault_in_letter(word) is none }

fn fault_in_letter(word: Str) -> Fault? {
  if is_numbered(word) { return :name }
  standard = spelling.standard_name(word) else return :name
  if is_class(standard) { :class } else { none }
}

// A # that comes straight after the adjustment or its semicolon starts a comment. Each letter may
// be a # too, so that's one of the first three.
fn fields_of(text: Str) -> (Str, Str, Str) fails Fault {
  var from = 0
  for _ in 0..3 {
    at = from + (text[from..].find('#') else break)
    from = at + 1
    if at == 0 or text[at - 1].is_space() { continue }

    fields = split_fields(text[..at]) catch _ { continue }
    if is_number(fields.2) { return fields }
  }

  split_fields(text)
}

fn split_fields(text: Str) -> (Str, Str, Str) fails Fault {
  words = without_comment(text.words().list())
  if words.size > 2 and words.any(word => is_class(bare(word))) { fail Fault.class }

  match words {
    ["KPX" | "pos" | "position", left, right, number] | ["pos", left, right, number, ";"] =>
      (left, right, number)
    ["KPX" | "pos" | "position", _, _] => fail Fault.shape
    [first, ..] if afm_keys.has(first) => fail Fault.heading
    [left, right, number] => (bare(left), bare(right), number)
    [both, number] if unicode.grapheme_count(both) == 2 => {
      left = unicode.first_graphemes(both, 1)
      (left, both[left.size..], number)
    }
    [row] if cells_of(row) is [left, right, number] => (left, right, number)
    else => fail Fault.shape
  }
}

// Spreadsheets divide a row by commas, or in much of Europe by semicolons.
fn cells_of(row: Str) -> List<Str> {
  by_semicolons = row.split(';').list()
  cells = if by_semicolons.size == 3 { by_semicolons } else { row.split(',').list() }
  cells.map(cell => bare(cell))
}

// A # that comes straight after the first letter is a glyph.
fn without_comment(take words: List<Str>) -> List<Str> {
  for at, word in copy words {
    is_glyph =
      at == 1 and bare(word) == "#" and words.size == 3 and bare(words[0]).char_count() == 1
    if word.starts_with("#") and not is_glyph {
      words.truncate(at)
      break
    }
  }

  words
}

fn is_class(word: Str) -> Bool {
  word.size > 1 and word[0] is '@' | '[' or word.starts_with("public.kern")
}

// In a feature file, \7 is the font's glyph number 7, and not the figure.
fn is_numbered(word: Str) -> Bool { word.size > 1 and word[0] == '\\' and word[1].is_digit() }

// Takes off a spreadsheet's comma and quotes, but leaves a field that is one.
pub fn bare(field: Str) -> Str {
  cell = if field.size > 1 { field.strip_suffix(",") else field } else { field }
  is_quoted = cell.size > 2 and cell.starts_with("\"") and cell.ends_with("\"")
  if is_quoted { cell[1..cell.size - 1] } else { cell }
}

// It may still be one that a font can't hold.
fn is_number(word: Str) -> Bool {
  _ = read_units(word) catch fault { return fault != :number }
  true
}

fn read_units(word: Str) -> Units fails Fault {
  number = (word.strip_suffix(";") else word).replace("−", "-")
  (whole, fraction) = number.cut('.')
  digits = whole.strip_prefix("-") else whole.strip_prefix("+") else whole
  if digits.is_empty() or not (digits + (fraction else "")).bytes.all(byte => byte.is_digit()) {
    fail Fault.number
  }

  if (fraction else "").bytes.any(byte => byte != '0') { fail Fault.fraction }
  Units.of(whole.to_int() else fail Fault.too_large) else fail Fault.too_large
}
