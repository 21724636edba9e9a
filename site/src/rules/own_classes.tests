import ./glyph_list { Twins }
import ./helpers { font_of }
import ./project { Project }

fn font(list: Str) -> Repertoire { font_of(Project { list }) }

fn after(changes: [Edit], font: Repertoire) -> OwnClasses {
  var own = OwnClasses {}
  for change in changes { own = own.edited(change, font) }
  own
}

// Each letter and its class, with a - for one that's left out.
fn shown(own: OwnClasses, font: Repertoire) -> Text {
  own.places(font).of
    .map((letter, place) => "{letter}:{if place is :class(name) { name[..] } else { "-" }}")
    .join(" ")
}

const sample = "A V -80\nAacute V -80\nL V -60"

fn result_of(changes: [Edit]) -> Text { shown(after(changes, font(sample)), font(sample)) }

fn found() -> Class { Class { name: "A", letters: ["A", "Aacute"] } }

test "editing a found class first makes it hers" {
  expect result_of([:keep(found())]) == "A:A Aacute:A"
  expect result_of([:add(found(), "L")]) == "A:A Aacute:A L:A"
  expect result_of([:take_out(found(), "A")]) == "A:- Aacute:A"
  expect result_of([:rename(found(), "apex")]) == "A:apex Aacute:apex"
}

test "a class that loses its last letter goes, and its name is free again" {
  expect result_of([:make("a", "L"), :make("b", "L, Á"), :make("a", "A")]) == "A:a Aacute:b L:b"
}

test "a bad name, a taken one and what isn't a letter are refused" {
  for name in ["", "my class", "é", "@L_a", "a;"] {
    expect result_of([:make(name, "L")]) fails Refusal { .. }
    expect result_of([:rename(found(), name)]) fails Refusal { .. }
  }

  for letters in ["", " ", "L ÁV", "@L_a", "\\7", "public.kern1.a"] {
    expect result_of([:make("a", letters)]) fails Refusal { .. }
  }

  expect result_of([:make("a", "X"), :make("a", "L")]) fails Refusal { .. }
  expect result_of([:make("a", "X"), :rename(found(), "a")]) fails Refusal { .. }
  expect result_of([:make("1.x-Y_", "L"), :make("1.X-y_", "A")]) == "A:1.X-y_ L:1.x-Y_"
}

test "two placed glyphs that become one go where its present name was placed, or else the later" {
  apart = Project { list: "Aacute uni00C1 5", kept_apart: Set.of([Text("uni00C1")]) }
  own = after([:make("one", "Aacute"), :make("two", "uni00C1")], font_of(apart))
  expect shown(own, font_of(apart)) == "Aacute:one uni00C1:two"
  expect shown(own, font("Aacute uni00C1 5")) == "Aacute:one"
  expect shown(own, font("uni00C1 V 5")) == "uni00C1:two"
  expect shown(own, font("u00C1 V 5")) == "u00C1:two"

  again = own.edited(:add(Class { name: "one", letters: [] }, "Aacute"), font_of(apart))
  expect shown(again, font("u00C1 V 5")) == "u00C1:one"
}

test "the place that a merged glyph lost doesn't turn up after an edit" {
  twins = Project { list: "uni021A uni021A 5\nTcommaaccent A 5" }
  joined = font_of(Project { ..twins, joined: Set.of([Twins.capital]) })
  own = after([:make("one", "uni021A"), :make("two", "Tcommaaccent")], font_of(twins))
  expect shown(own.edited(:release_class("one"), joined), joined) == ""
  expect shown(own.edited(:make("two", "A"), joined), font_of(twins)) == "A:two uni021A:one"
}

// The model keeps each letter's place by its number, and knows nothing of spellings.
const spellings: List<List<Text>> = [
  ["Aacute", "uni00C1", "Á"],
  ["Oacute", "u00D3", "Ó"],
  ["comma", "uni002C", ","],
  ["L", "/L", "L"],
]

const class_names: List<Text> = ["a", "b", "c"]

type LetterIndex = Int where 0 <= it < 4
type Way = Int where 0 <= it < 3
type Named = Int where 0 <= it < 3

type Move =
  | make(Named, LetterIndex, Way)
  | add(Named, LetterIndex, Way)
  | take_out(LetterIndex)
  | rename(Named, Named)
  | release_class(Named)
  | release_letter(LetterIndex)
  | respell(LetterIndex, Way?)

test "any run of edits and respellings leaves each letter where a plain model has it" (
  moves: List<Move>,
) {
  var own = OwnClasses {}, model = Map<Int, Place>(), ways: List<Way?> = [0, 1, 2, none]
  var now = font_with(ways)
  for move in moves {
    is_hers = class_names.map(name => model.values().has(:class(name)))
    match move {
      :make(class, letter, way) if is_hers[class] => expect own.edited(
        :make(class_names[class], spellings[letter][way]),
        now,
      ) fails Refusal { .. }
      :make(class, letter, way) => {
        own = own.edited(:make(class_names[class], spellings[letter][way]), now)
        model[letter] = :class(class_names[class])
      }
      :add(class, letter, way) if is_hers[class] => {
        own = own.edited(:add(named(class_names[class]), spellings[letter][way]), now)
        model[letter] = :class(class_names[class])
      }
      :take_out(letter) if model.get(letter) is some(:class(name)) => {
        own = own.edited(:take_out(named(name), name_in(letter, now)), now)
        model[letter] = :left_out
      }
      :rename(from, to) if is_hers[from] and (from == to or not is_hers[to]) => {
        own = own.edited(:rename(named(class_names[from]), class_names[to]), now)
        for letter in model.keys().filter(it => model[it] == :class(class_names[from])) {
          model[letter] = :class(class_names[to])
        }
      }
      :release_class(class) => {
        own = own.edited(:release_class(class_names[class]), now)
        model.retain((_, place) => place != :class(class_names[class]))
      }
      :release_letter(letter) => {
        own = own.edited(:release_letter(name_in(letter, now)), now)
        model.swap_remove(letter)
      }
      :respell(letter, way) => {
        ways[letter] = way
        now = font_with(ways)
      }
      else => continue
    }

    expect own.places(now) == Places {
      of: Map.of_pairs(model.map((letter, place) => (name_in(letter, now), place))),
      waiting: Set.of(model.keys().filter(it => ways[it] is none).map(it => name_in(it, now))),
    }
  }
}

fn named(name: Text) -> Class { Class { name, letters: [] } }

fn name_in(letter: Int, font: Repertoire) -> Text {
  font.renaming.alphabet.name_of(spellings[letter][0])
}

fn font_with(ways: [Way?]) -> Repertoire {
  var lines = ""
  for letter, way in ways {
    if way is some(at) { lines.add("V {spellings[letter][at]} -10\n") }
  }

  font(lines)
}
