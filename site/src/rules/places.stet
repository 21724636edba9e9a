// Where the designer has put letters on one side, and how that overrules the classes that are
// found.
import json { Json }
import ./classes { Classes }

pub type Place = class(Text) | left_out
pub Place is Json

// A letter that's waiting has a place, but isn't in the font yet.
pub data Places { of: Map<Text, Place> = Map(), waiting: Set<Text> = Set() }

pub fn Places.present(self) -> List<Text> { @of.keys().filter(letter => not @waiting.has(letter)) }

pub fn Places.letters_in(self, place: Place) -> List<Text> {
  @of.keys().filter(letter => @of[letter] == place)
}

// The names of her classes, even those whose letters are all waiting.
pub fn Places.names(self) -> Set<Text> {
  claim every name: Text { result.has(name) == is_hers(self, name) }

  var names = Set<Text>()
  for _, place in @of {
    if place is :class(name) { names.add(name) }
  }

  names
}

spec fn is_hers(places: Places, name: Text) -> Bool {
  any _, place in places.of { place == :class(name) }
}

// Each class of hers has just her letters, apart from waiting ones, and a left-out letter has none.
pub spec fn is_kept(places: Places, classes: Classes) -> Bool {
  (every letter, place in places.of {
    if place is :class(name) and not places.waiting.has(letter) {
      classes.class_of.get(letter) == name
    } else {
      not classes.class_of.has(letter)
    }
  })
    and every letter, name in classes.class_of {
      places.of.has(letter) or not is_hers(places, name)
    }
}

// Her classes, and then the found ones without the letters that she has placed.
pub fn Places.over(self, found: Classes) -> Classes {
  claim is_kept(self, result)

  // Giving way to her names never merges two found classes, or splits one.
  claim every letter: Text {
    @of.has(letter) or result.class_of.has(letter) == found.class_of.has(letter)
  }

  claim every one, its_name in found.class_of {
    every other, other_name in found.class_of {
      @of.has(one)
        or @of.has(other)
        or (result.class_of.get(one) == result.class_of.get(other)) == (its_name == other_name)
    }
  }

  var class_of = Map<Text, Text>()
  for letter, place in @of {
    if place is :class(name) and not @waiting.has(letter) { class_of[letter] = name }
  }

  renamed = free_names(Set.of(found.class_of.values()), @names())
  for letter, name in found.class_of {
    invariant every done, its_name in found.class_of {
      @of.has(done) or _rest.has(done) or class_of.get(done) == renamed.get(its_name)
    }

    if not @of.has(letter) { class_of[letter] = renamed[name] }
  }

  Classes { class_of }
}

// Each name stays as it is unless it's taken, and then it gets the first number that's free.
fn free_names(names: Set<Text>, taken: Set<Text>) -> Map<Text, Text> {
  claim every name in names { result.has(name) }
  claim every name, given in result { not taken.has(given) and (taken.has(name) or given == name) }
  claim every name, given in result {
    every other, other_given in result { name == other or given != other_given }
  }

  var given = Map<Text, Text>(), numbered = Set<Text>()
  for name in names {
    invariant every done, it in given {
      if it == done { names.has(it) } else { numbered.has(it) }
    }

    invariant every it in numbered { not names.has(it) }
    invariant every one, its in given {
      every other, others in given { one == other or its != others }
    }

    if not taken.has(name) {
      given[name] = name
      continue
    }

    var number = 2, free = "{name}_2"
    while taken.has(free) or names.has(free) or numbered.has(free) {
      number += 1
      free = "{name}_{number}"
    }

    numbered.add(free)
    given[name] = free
  }

  given
}

expect free_names(Set.of(["A", "A_3", "V"]), Set.of(["A", "A_2", "o"])).values()
  == ["A_4", "A_3", "V"]
