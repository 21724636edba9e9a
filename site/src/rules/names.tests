import ./alphabet { Alphabet }
import ./reading { read_list }

fn naming(list: Str, apart: [Text] = [], joined: [Twins] = []) -> Naming {
  unify(read_list(list).entries, Set.of(apart), Set.of(joined))
}

fn lefts(list: Str, apart: [Text] = [], joined: [Twins] = []) -> List<Text> {
  naming(list, apart: apart, joined: joined).entries.map(entry => entry.pair.left)
}

test "a letter takes the glyph name that's used most" {
  expect lefts("Á V 1\nÁ W 1\nÁ Y 1\nuni00C1 T 1") == ["uni00C1", "uni00C1", "uni00C1", "uni00C1"]
  expect lefts("uni00C1 V 1\n/Aacute W 1\nAacute Y 1") == ["Aacute", "Aacute", "Aacute"]
}

test "a letter that's only ever typed takes its standard name" {
  expect naming("Á ’ 1\nU+00C1 Ж 2").names == ["Aacute", "quoteright", "uni0416"]
}

test "a glyph name can be kept apart, and a character can't" {
  list = "Scedilla V 1\nScedilla W 1\nuni015E V 2\nŞ Y 3"
  expect lefts(list, apart: ["uni015E", "Ş"]) == ["Scedilla", "Scedilla", "uni015E", "Scedilla"]
  expect naming(list, apart: ["uni015E"]).variants == [
    Variant { spelling: "uni015E", name: "Scedilla", uses: 1, own_name: "uni015E", is_apart: true },
    Variant { spelling: "Ş", name: "Scedilla", uses: 1, own_name: none, is_apart: false },
  ]
}

test "a name that's kept apart stays apart once it's the one that's used most" {
  list = "Scedilla V 1\nuni015E V 2\nuni015E W 2\nŞ Y 3"
  expect lefts(list, apart: ["uni015E"]) == ["Scedilla", "uni015E", "uni015E", "Scedilla"]
}

test "if all of a letter's names are kept apart, it's typed as the one that's used most" {
  expect lefts("uni015E V 2\nŞ Y 3", apart: ["uni015E"]) == ["uni015E", "uni015E"]
  expect lefts("u015E V 1\nuni015E V 2\nuni015E W 2\nŞ Y 3", apart: ["u015E", "uni015E"])
    == ["u015E", "uni015E", "uni015E", "uni015E"]
}

test "where both twins are listed, the letter's other spellings go with its code" {
  other = each("Ț", "T\u{326}", "U+021A", "u021A", "uni021a")
  expect lefts("/Tcommaaccent V 1\n/Tcommaaccent W 1\nuni021A V 2\n{other} Y 3")
    == ["Tcommaaccent", "Tcommaaccent", "uni021A", "uni021A"]
}

test "one twin alone, and an alternate of either, is unified like any other name" {
  expect lefts("Tcommaaccent V 1\nȚ V 1\nU+021A V 1\nuni021B V 1\nț V 1")
    == ["Tcommaaccent", "Tcommaaccent", "Tcommaaccent", "uni021B", "uni021B"]
  expect lefts("Tcommaaccent.alt V 1\nuni021A.alt V 2") == ["Tcommaaccent.alt", "Tcommaaccent.alt"]
}

test "joined twins take the name that's used most, and the other case stays apart" {
  list = "Tcommaaccent V 1\nTcommaaccent W 1\nuni021A V 2\nȚ Y 3\ntcommaaccent V 4\nuni021B V 5\nuni021B W 6"
  expect lefts(list, joined: [:capital]) == [
    "Tcommaaccent", "Tcommaaccent", "Tcommaaccent", "Tcommaaccent", "tcommaaccent", "uni021B",
    "uni021B",
  ]
  expect lefts(list, joined: [:lowercase])
    == ["Tcommaaccent", "Tcommaaccent", "uni021A", "uni021A", "uni021B", "uni021B", "uni021B"]
}

test "an accented letter is built on its base, under the name that the list gives that" {
  alphabet = Alphabet.of(naming("uni0041 V 1\nÁ é 1\naacute.sc a.sc 1").names)
  expect ["Aacute", "eacute", "aacute.sc", "V"].map(name => Text(alphabet.plain(name)))
    == ["uni0041", "eacute", "a.sc", "V"]
}

test "letters are shown as they're typed, in a type designer's order" {
  alphabet =
    Alphabet.of(["f_i", "comma", "one", "b", "a.sc", "Lslash", "space", "M", "agrave", "a", "L"])
  expect alphabet.names().map(name => alphabet.label(name)).join(" ")
    == "L Ł M a à b 1 space , f_i a.sc"
}

test "typing Ț gives uni021A, and its twin is shown and found by its name" {
  alphabet = Alphabet.of(naming("Tcommaaccent T 1\nuni021A tcommaaccent 1").names)
  expect ["Ț", "U+021A", "uni021A", "Tcommaaccent", "ț"].map(it => alphabet.name_of(it))
    == ["uni021A", "uni021A", "uni021A", "Tcommaaccent", "tcommaaccent"]
  expect alphabet.names().map(name => alphabet.label(name)) == ["T", "Tcommaaccent", "Ț", "ț"]
}
