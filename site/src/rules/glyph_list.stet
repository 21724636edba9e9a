// The usual names of glyphs, after the Adobe Glyph List. Most accented letters aren't here, since
// their names are made of a letter's and an accent's.
import json { Json }

const named = """
  ! exclam  " quotedbl  # numbersign  $ dollar  % percent  & ampersand  ' quotesingle
  ( parenleft  ) parenright  * asterisk  + plus  , comma  - hyphen  . period  / slash
  0 zero  1 one  2 two  3 three  4 four  5 five  6 six  7 seven  8 eight  9 nine
  : colon  ; semicolon  < less  = equal  > greater  ? question  @ at  [ bracketleft
  \\ backslash  ] bracketright  ^ asciicircum  _ underscore  ` grave  \{ braceleft  | bar
  } braceright  ~ asciitilde  ¡ exclamdown  ¢ cent  £ sterling  ¥ yen  € Euro  § section
  © copyright  ® registered  ™ trademark  ° degree  ¶ paragraph  · periodcentered
  ¿ questiondown  × multiply  ÷ divide  − minus  « guillemotleft  » guillemotright
  ‹ guilsinglleft  › guilsinglright  ‘ quoteleft  ’ quoteright  ‚ quotesinglbase
  “ quotedblleft  ” quotedblright  „ quotedblbase  – endash  — emdash  … ellipsis  • bullet
  † dagger  ‡ daggerdbl  \u{2044} fraction  ﬁ fi  ﬂ fl  Æ AE  æ ae  Œ OE  œ oe  ß germandbls
  Ð Eth  ð eth  Þ Thorn  þ thorn  Ø Oslash  ø oslash  Ł Lslash  ł lslash  Đ Dcroat  đ dcroat
  Ħ Hbar  ħ hbar  Ŧ Tbar  ŧ tbar  Ŀ Ldot  ŀ ldot  Ŋ Eng  ŋ eng  Ĳ IJ  ĳ ij  ı dotlessi
  Ģ Gcommaaccent  ģ gcommaaccent  Ķ Kcommaaccent  ķ kcommaaccent  Ļ Lcommaaccent
  ļ lcommaaccent  Ņ Ncommaaccent  ņ ncommaaccent  Ŗ Rcommaaccent  ŗ rcommaaccent
  """

// Other names that font editors have used. They're read, and never made up.
const also_named = "« guillemetleft  » guillemetright  € euro  ı idotless  Đ Dslash  đ dslash"

// The space can't be written in a list that spaces divide.
pub const name_by_text = Map.of_pairs(couples(named) + [(" ", "space")])

pub const text_by_name =
  Map.of(couples(named) + couples(also_named) + [(" ", "space")], ((text, name)) => (name, text))

// Fonts disagree about whether these are two names for one glyph, or are two glyphs.
pub table Twins | named: Str     | coded: Str {
  capital       | "Tcommaaccent" | "uni021A"
  lowercase     | "tcommaaccent" | "uni021B"
}

pub Twins is Json

// Letters that Unicode doesn't split into a plain letter and a mark, though a designer would.
pub const base_by_text =
  Map.of_pairs(couples("Ø O  ø o  Ł L  ł l  Đ D  đ d  Ð D  Ħ H  ħ h  Ŧ T  ŧ t  Ŀ L  ŀ l  ı i"))

pub table Accent | mark: Char {
  grave          | '\u{300}'
  acute          | '\u{301}'
  circumflex     | '\u{302}'
  tilde          | '\u{303}'
  macron         | '\u{304}'
  breve          | '\u{306}'
  dotaccent      | '\u{307}'
  dieresis       | '\u{308}'
  hookabove      | '\u{309}'
  ring           | '\u{30a}'
  hungarumlaut   | '\u{30b}'
  caron          | '\u{30c}'
  horn           | '\u{31b}'
  dotbelow       | '\u{323}'
  commaaccent    | '\u{326}'
  cedilla        | '\u{327}'
  ogonek         | '\u{328}'
}

fn couples(list: Str) -> List<(Text, Text)> {
  words = list.words().list()
  List.filled_by(words.size / 2, i => (Text(words[2 * i]), Text(words[2 * i + 1])))
}
