// The classes on one side of a pair. A class's name needn't be one of its letters.

// What one side of a rule refers to.
pub type Party = letter(Text) | class(Text)

// Each letter points at its class, so there's no way to put one in two.
pub data Classes { class_of: Map<Text, Text> = Map() }

pub fn Classes.covers(self, party: Party, letter: Str) -> Bool {
  match party {
    :letter(name) => name == letter
    :class(name) => @class_of.get(letter) == name
  }
}

// The letter's class if it has one, and otherwise the letter itself.
pub fn Classes.party_of(self, letter: Str) -> Party {
  if @class_of.get(letter) is some(name) { :class(name) } else { :letter(letter) }
}

// A letter widened to its class, if it has one.
pub fn Classes.widened(self, party: Party) -> Party {
  if party is :letter(name) { @party_of(name) } else { party }
}

pub fn Classes.members(self, party: Party) -> List<Text> {
  claim every letter: Text { result.has(letter) == @covers(party, letter) }

  match party {
    :letter(name) => [name]
    :class(name) => {
      var found = List<Text>()
      for letter, class in @class_of {
        if class == name { found.push(letter) }
      }

      found
    }
  }
}

// Each class's first letter, by the class's name.
pub fn Classes.leaders(self) -> Map<Text, Text> {
  var leaders = Map<Text, Text>()
  for letter, name in @class_of { _ = leaders.get_or_insert(name, letter) }
  leaders
}

pub data Class { key name: Text, letters: List<Text> }

// The classes as they're shown and exported.
pub fn Classes.list(self) -> List<Class> {
  // A letter belongs to at most one class.
  claim every i, one in result {
    every j, other in result {
      i == j or every letter in one.letters { not other.letters.has(letter) }
    }
  }

  // No two classes share a name.
  claim every i, one in result {
    every j, other in result { i == j or one.name != other.name }
  }

  claim every class in result {
    every letter: Text {
      class.letters.has(letter) == (@class_of.get(letter) == class.name)
    }
  }

  claim every _, name in @class_of {
    any class in result { class.name == name }
  }

  var found = List<Class>()
  for _, name in @class_of {
    if found.any(class => class.name == name) { continue }
    found.push(Class { name, letters: @members(:class(name)) })
  }

  found
}
