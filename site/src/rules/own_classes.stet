// The designer's own classes on one side, as they're saved and edited. Only each letter's place is
// kept, so a class lasts for as long as it has a letter.
import json { Json }
import ./classes { Class }
import ./places { Place, Places }
import ./reading { bare, is_letter }
import ./repertoire { Repertoire }
import ./spelling { is_made_for_names }

// A place stays saved under the name that it was given for, until it's changed.
pub data Placement { glyph: Text, place: Place }
pub Placement is Json

// The latest placement is last.
pub data OwnClasses { placements: List<Placement> = [] }
pub OwnClasses is Json

pub data Refusal { reason: Text }

// A `Class` is one as it's shown, which may be a found one. Letters are as she typed them.
pub type Edit =
  | make(name: Text, letters: Text)
  | keep(Class)
  | add(Class, letters: Text)
  | take_out(Class, letter: Text)
  | rename(Class, name: Text)
  | release_class(name: Text)
  | release_letter(Text)

// Of a letter's placements, one under its present name counts, and otherwise the latest.
spec fn counts(placements: [Placement], at: Int, letter: Text, font: Repertoire) -> Bool {
  0 <= at < placements.size
    and font.present_name(placements[at].glyph) == letter
    and every other_at, other in placements {
      if font.present_name(other.glyph) == letter {
        if (other.glyph == letter) == (placements[at].glyph == letter) {
          other_at <= at
        } else {
          placements[at].glyph == letter
        }
      }
    }
}

// Each letter's place, under its present name and in the alphabet's order.
pub fn OwnClasses.places(self, font: Repertoire) -> Places {
  claim every placement in @placements { result.of.has(font.present_name(placement.glyph)) }
  claim every letter, place in result.of {
    any at, placement in @placements {
      placement.place == place and counts(@placements, at, letter, font)
    }
  }

  claim every letter, _ in result.of { result.waiting.has(letter) != font.has(letter) }

  var counted = Map<Text, Int>()
  for at, placement in @placements {
    invariant every done in @placements[..at] { counted.has(font.present_name(done.glyph)) }
    invariant every letter, chosen in counted { counts(@placements[..at], chosen, letter, font) }

    letter = font.present_name(placement.glyph)
    is_outranked = placement.glyph != letter
      and counted.get(letter) is some(earlier)
      and @placements[earlier].glyph == letter
    if not is_outranked { counted[letter] = at }
  }

  var places = Places {}
  in_order = counted.keys().sorted_by(it => font.renaming.alphabet.rank(it))
  prove every letter: Text { in_order.has(letter) == counted.has(letter) }
  for at, letter in in_order {
    invariant every done in in_order[..at] { places.of.has(done) }
    invariant every done, place in places.of {
      counted.get(done) is some(chosen) and @placements[chosen].place == place
    }

    invariant every done: Text {
      places.waiting.has(done) == (places.of.has(done) and not font.has(done))
    }

    places.of[letter] = @placements[counted[letter]].place
    if not font.has(letter) { places.waiting.add(letter) }
  }

  places
}

pub fn OwnClasses.edited(take self, change: Edit, font: Repertoire) -> OwnClasses fails Refusal {
  match change {
    :make(name, letters) => {
      @claim_name(name, font)
      @put(typed_letters(letters, font), :class(name), font)
    }
    :keep(class) => @keep(class, font)
    :add(class, letters) => {
      @keep(class, font)
      @put(typed_letters(letters, font), :class(class.name), font)
    }
    :take_out(class, letter) => {
      @keep(class, font)
      @put([letter], :left_out, font)
    }
    :rename(class, name) => {
      @keep(class, font)
      if name != class.name { @claim_name(name, font) }
      for edit placement in @placements {
        if placement.place == :class(class.name) { placement.place = :class(name) }
      }
    }
    :release_class(name) => {
      @release(@places(font).letters_in(:class(name)), font)
      @placements.retain(it => it.place != :class(name))
    }
    :release_letter(letter) => @release([letter], font)
  }

  self
}

fn OwnClasses.keep(edit self, class: Class, font: Repertoire) fails Refusal {
  if @places(font).names().has(class.name) { return }
  @claim_name(class.name, font)
  @put(class.letters, :class(class.name), font)
}

fn OwnClasses.claim_name(edit self, name: Text, font: Repertoire) fails Refusal {
  check_name(name)
  if @places(font).names().has(name) {
    fail Refusal { reason: "You already have a class named {name} on this side." }
  }

  // A class that went when its letter was merged into another mustn't come back inside this one.
  @placements.retain(it => it.place != :class(name))
}

fn OwnClasses.put(edit self, glyphs: [Text], place: Place, font: Repertoire) {
  @release(glyphs.map(glyph => font.present_name(glyph)), font)
  for glyph in glyphs { @placements.push(Placement { glyph, place }) }
}

// A letter may have been placed under several names, and they all go.
fn OwnClasses.release(edit self, letters: [Text], font: Repertoire) {
  released = Set.of(letters)
  @placements.retain(it => not released.has(font.present_name(it.glyph)))
}

pub fn check_name(name: Str) fails Refusal {
  if name.is_empty() { fail Refusal { reason: "A class needs a name." } }
  if not is_made_for_names(name) {
    fail Refusal {
      reason: "“{name}” can't be a class's name. Use only ASCII letters, digits, _ . and -",
    }
  }
}

fn typed_letters(typed: Str, font: Repertoire) -> List<Text> fails Refusal {
  spellings = typed.replace("\u{a0}", " ").words().list().map(word => Text(bare(word)))
  if spellings.is_empty() { fail Refusal { reason: "Give at least one letter." } }
  if spellings.first_where(it => not is_letter(it)) is some(word) {
    fail Refusal {
      reason: "“{word}” isn't one letter or a glyph name. Put spaces between letters.",
    }
  }

  font.to_save(spellings)
}
