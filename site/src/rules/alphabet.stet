// What's known of each letter in the list, under the name that it ended up with.
import unicode
import ./pairs { Pair }
import ./spelling

pub data Letter {
  // What to type to get it, if that's known.
  text: Text? = none,
  // The unaccented letter that it's built on, if the list has that.
  base: Text? = none,
}

// The letters are in the order that they're shown in.
pub data Alphabet { letters: Map<Text, Letter>, name_by_standard: Map<Text, Text> }

// If two of the names mean the same letter, typing it gives the first, and accents are built on
// that.
pub fn Alphabet.of(names: [Text]) -> Alphabet {
  var name_by_standard = Map<Text, Text>()
  for name in names {
    _ = name_by_standard.get_or_insert(spelling.standard_name(name) else name, name)
  }

  var letters = Map<Text, Letter>()
  for name in names {
    base = if spelling.base_of(name) is some(standard) {
      name_by_standard.get(standard)
    } else {
      none
    }

    letters[name] = Letter { text: spelling.text_of(name), base }
  }

  unsorted = Alphabet { letters, name_by_standard }
  Alphabet {
    letters: Map.of(unsorted.sorted_names(), name => (name, letters[name])),
    name_by_standard,
  }
}

// The letter without its accents, which for most is the letter itself.
pub fn Alphabet.plain(self, name: Str) -> Str {
  if @letters.get(name) is some(letter) and letter.base is some(base) { base } else { name }
}

// The name that this list has for a letter, however it's spelled.
pub fn Alphabet.name_of(self, written: Str) -> Text {
  if @letters.has(written) { return written }

  standard = spelling.standard_name(written) else written
  @name_by_standard.get(standard) else standard
}

pub fn Alphabet.is_accented(self, name: Str) -> Bool { @plain(name) != name }

// The accented letters in these pairs that have no plain one to be compared with, in their order.
pub fn Alphabet.without_plain(self, pairs: [Pair]) -> List<Text> {
  names = Set.of(pairs.flat_map(pair => [pair.left, pair.right])).keys()
  names.filter(name => spelling.base_of(name) is not none and not @is_accented(name))
}

// The shortest way to show a letter: Á for Aacute, á.sc for aacute.sc, and f_i for f_i.
pub fn Alphabet.label(self, name: Str) -> Text {
  // Typing a label finds its glyph, so no two glyphs have the same one.
  claim if @letters.has(name) { @name_of(result) == name }

  text = @letters.get(name)?.text else return name
  typed = text + spelling.split_suffix(name).1
  if text.chars.list().all(is_visible) and @name_of(typed) == name { typed } else { name }
}

fn is_visible(c: Char) -> Bool {
  c != ' ' and unicode.is_printable(c) and not unicode.is_default_ignorable(c)
}

pub fn Alphabet.names(self) -> List<Text> { @letters.keys() }

// A letter's place in the order. One that isn't known comes last.
pub fn Alphabet.rank(self, name: Str) -> Int { @letters.position(name) else @letters.size }

pub fn Alphabet.rank_pair(self, pair: Pair) -> (Int, Int) { (@rank(pair.left), @rank(pair.right)) }

// Capitals come first, then lowercase, figures and the rest, with each letter's accents after it.
fn Alphabet.sorted_names(self) -> List<Text> {
  @letters.keys().sorted_by(name => {
    plain = @plain(name)
    text = @letters.get(plain)?.text else ""
    (Text(spelling.split_suffix(name).1), kind_of(text), text, plain != name, Text(name))
  })
}

fn kind_of(text: Str) -> Int {
  first = text.chars.list().first() else return 4
  if unicode.is_upper(first) { return 0 }
  if unicode.is_letter(first) { return 1 }
  if unicode.is_digit(first) { 2 } else { 3 }
}
