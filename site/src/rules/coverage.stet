// A letter that was never kerned at all isn't in the list, so the designer says what the font has.
import json { Json }
import unicode
import ./spelling

const western_letters = "àáâãäåçèéêëìíîïñòóôõöøšùúûüýÿž"
const central_letters = "āăąćčďđēėęěğģīįķĺļľłńņňőŕřśşșťțūůűųźż"

pub table Coverage | label: Str {
  listed           | "Only those in my list"
  western          | "Western European"
  central          | "Western and Central European"
}

pub Coverage is Json

// The accented letters that the font has and the list doesn't.
pub fn Coverage.missing(self, names: [Text]) -> List<Text> {
  lowercase = match self {
    :listed => ""
    :western => western_letters
    :central => western_letters + central_letters
  }

  listed = Set.of(names.filter_map(name => spelling.standard_name(name)))
  (unicode.upper(lowercase) + lowercase).chars.list()
    .filter_map(letter => spelling.standard_name("{letter}"))
    .filter(name => not listed.has(name))
}

// Those of them whose plain letter is in the list, so that they can be checked for oversights.
pub fn Coverage.missing_with_plain(self, names: [Text]) -> List<Text> {
  listed = Set.of(names.filter_map(name => spelling.standard_name(name)))
  @missing(names).filter(name => spelling.base_of(name) is some(base) and listed.has(base))
}

expect Coverage.listed.missing_with_plain(["Y", "c"]) == []
expect Coverage.western.missing_with_plain(["Y", "uni00DD", "c"]) == ["Ydieresis", "ccedilla"]
expect Coverage.central.missing_with_plain(["c"]) == ["ccedilla", "cacute", "ccaron"]
