import ./alphabet { Alphabet }
import ./reading { read_list }

fn naming(list: Str, apart: [Text] = []) -> Naming { unify(read_list(list).entries, Set.of(apart)) }

fn lefts(list: Str, apart: [Text] = []) -> List<Text> {
  naming(list, apart: apart).entries.map(entry => entry.pair.left)
}

test "a letter takes the glyph name that's used most" {
  expect lefts("Á V 1\nÁ W 1\nÁ Y 1\nuni00C1 T 1") == ["uni00C1", "uni00C1", "uni00C1", "uni00C1"]
  expect lefts("uni00C1 V 1\n/Aacute W 1\nAacute Y 1") == ["Aacute", "Aacute", "Aacute"]
}

test "a letter that's only ever typed takes its standard name" {
  expect naming("Á ’ 1\nU+00C1 Ж 2").names == ["Aacute", "quoteright", "uni0416"]
}

test "a glyph name can be kept apart, and a character can't" {
  list = "Scedilla V 1\nScedilla W 1\nuni015E V 2\nŞ Y 3"
  expect lefts(list, apart: ["uni015E", "Ş"]) == ["Scedilla", "Scedilla", "uni015E", "Scedilla"]
  expect naming(list, apart: ["uni015E"]).variants == [
    Variant { spelling: "uni015E", name: "Scedilla", uses: 1, own_name: "uni015E", is_apart: true },
    Variant { spelling: "Ş", name: "Scedilla", uses: 1, own_name: none, is_apart: false },
  ]
}

test "an accented letter is built on its base, under the name that the list gives that" {
  alphabet = Alphabet.of(naming("uni0041 V 1\nÁ é 1\naacute.sc a.sc 1").names)
  expect ["Aacute", "eacute", "aacute.sc", "V"].map(name => Text(alphabet.plain(name)))
    == ["uni0041", "eacute", "a.sc", "V"]
}

test "letters are shown as they're typed, in a type designer's order" {
  alphabet =
    Alphabet.of(["f_i", "comma", "one", "b", "a.sc", "Lslash", "space", "M", "agrave", "a", "L"])
  expect alphabet.names().map(name => alphabet.label(name)).join(" ")
    == "L Ł M a à b 1 space , f_i a.sc"
}
