// What the tests of several stages share.
import ./alphabet { Alphabet }
import ./approval { Condensed, Verdict, Verdicts }
import ./classes { Classes, Party }
import ./compiler { compiled, compiled_flat, compiled_ufo }
import ./duplicates { settle }
import ./kerning { Kerning }
import ./names as naming_rules { unify }
import ./oversights { Oversight }
import ./pairs { Pair, Pairs, Units }
import ./places { Place, Places }
import ./project { Project }
import ./reading { read_list }
import ./renaming { Renaming }
import ./repertoire { Repertoire }
import ./review
import ./writing { write }

// Reads rows such as "A Aacute: V W -80", which kerns each of the first letters with each of the
// others.
pub fn pairs_of(rows: [Str]) -> Pairs {
  var pairs = Pairs()
  for row in rows {
    (lefts, some(rest)) = row.cut(':') else panic("a row has a colon")
    (rights, some(number)) = rest.cut_last(' ') else panic("a row ends in a number")
    for left in lefts.words() {
      for right in rights.words() {
        pairs[Pair { left, right }] = number.to_int() else panic("that's no number")
      }
    }
  }

  pairs
}

pub fn alphabet_of(pairs: Pairs) -> Alphabet {
  Alphabet.of(pairs.keys().flat_map(pair => [pair.left, pair.right]))
}

// What the first three stages make of a project. `verdicts` has those that count.
pub data FirstStages { settled: Pairs, alphabet: Alphabet, verdicts: Verdicts, font: Repertoire }

// They're chained as in pipeline.stet, whose live values only a page can read.
pub fn first_stages(project: Project) -> FirstStages {
  naming = unify(read_list(project.list).entries, project.kept_apart, project.joined)
  alphabet = Alphabet.of(naming.names + project.coverage.missing_with_plain(naming.names))
  renaming = Renaming { alphabet, kept_apart: project.kept_apart, joined: project.joined }
  FirstStages {
    settled: settle(naming.entries, project.policy, renaming.clicks_now(project.choices)),
    alphabet,
    verdicts: renaming.verdicts_now(project.verdicts),
    font: Repertoire(naming, renaming, project.coverage),
  }
}

pub fn pairs_and_alphabet(project: Project) -> (Pairs, Alphabet) {
  stages = first_stages(project)
  (stages.settled, stages.alphabet)
}

pub fn font_of(project: Project) -> Repertoire { first_stages(project).font }

// A press on the Oversights stage is on some card, and some fix of it.
pub type Press = accept_likely | decide(card: u8, verdict: Verdict?) | toggle(card: u8, fix: u8)

pub fn Press.make(self, cards: [Oversight], edit verdicts: Verdicts) {
  require cards.size > 0

  match self {
    :accept_likely => review.accept_likely(edit verdicts, cards)
    :decide(at, verdict) => review.decide(edit verdicts, cards[at % cards.size], verdict)
    :toggle(at, within) => {
      card = cards[at % cards.size]
      review.toggle(edit verdicts, card, card.fixes[within % card.fixes.size])
    }
  }
}

// Each class is written as its letters, as in "A Aacute".
pub fn classes_of(classes: [Str]) -> Classes {
  var class_of = Map<Text, Text>()
  for letters in classes {
    for letter in letters.words() { class_of[letter] = letters.cut(' ').0 }
  }

  Classes { class_of }
}

// Each class is written as in "round: D O Q", and the left-out letters have no name before them.
pub fn places_of(rows: [Str]) -> Places {
  var places = Places {}
  for row in rows {
    (name, some(letters)) = row.cut(':') else panic("a row has a colon")
    for letter in letters.words() {
      places.of[letter] = if name.is_empty() { Place.left_out } else { Place.class(name) }
    }
  }

  places
}

pub fn written_classes(classes: Classes) -> List<Text> {
  classes.list().map(class => "{class.name}: {class.letters.join(" ")}")
}

pub fn rules_of(kerning: Kerning) -> List<Text> {
  kerning.rules
    .map((scope, value) => "{written(scope.left)} {written(scope.right)} {value}")
    .sorted()
}

fn written(party: Party) -> Text {
  match party {
    :class(name) => "@{name}"
    :letter(name) => name
  }
}

// The pairs that a font would get from each export.
pub fn exported(condensed: Condensed, settled: Pairs, alphabet: Alphabet) -> List<Pairs> {
  [
    compiled(write(:features, condensed, settled, alphabet)),
    compiled_ufo(
      write(:groups, condensed, settled, alphabet),
      write(:kerning, condensed, settled, alphabet),
    ),
    compiled_flat(write(:pairs, condensed, settled, alphabet)),
  ]
}

// With so few letters and values, a generated list has many letters that are nearly alike.
pub type Name = Int where 0 <= it < 9
pub const names: List<Text> = ["A", "Aacute", "Agrave", "V", "W", "Y", "Yacute", "o", "oacute"]
pub type Names = List<Name> where it.size <= 4
pub type Nudge = Int where -6 <= it <= 6
pub data Stroke { lefts: Names, rights: Names, tens: Nudge, ones: Nudge }

pub fn painted(strokes: [Stroke]) -> Pairs {
  var pairs = Pairs()
  for stroke in strokes {
    value: Units = 10 * stroke.tens + stroke.ones
    for left in stroke.lefts {
      for right in stroke.rights {
        pairs[Pair { left: names[left], right: names[right] }] = value
      }
    }
  }

  pairs
}
