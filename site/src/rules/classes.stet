// The classes on one side of a pair. A class is named after one of its letters.

// What one side of a rule refers to.
pub type Party = letter(Text) | class(Text)

pub fn Party.name(self) -> Str {
  match self {
    :letter(name) | :class(name) => name
  }
}

// Each letter points at its class, so there's no way to put one in two.
pub data Classes { class_of: Map<Text, Text> = Map() }

pub fn Classes.covers(self, party: Party, letter: Str) -> Bool {
  match party {
    :letter(name) => name == letter
    :class(name) => @class_of.get(letter) == name
  }
}

// The letter's class if it has one, and otherwise the letter itself.
pub fn Classes.party_of(self, letter: Str) -> Party {
  if @class_of.get(letter) is some(name) { :class(name) } else { :letter(letter) }
}

pub fn Classes.members(self, party: Party) -> List<Text> {
  claim every letter: Text { result.has(letter) == @covers(party, letter) }

  match party {
    :letter(name) => [name]
    :class(name) => {
      var found = List<Text>()
      for letter, class in @class_of {
        if class == name { found.push(letter) }
      }

      found
    }
  }
}

pub data Class { key name: Text, letters: List<Text> }

// The classes as they're shown and exported.
pub fn Classes.list(self) -> List<Class> {
  // A letter belongs to at most one class.
  claim every i, one in result {
    every j, other in result {
      i == j or every letter in one.letters { not other.letters.has(letter) }
    }
  }

  claim every class in result {
    every letter: Text {
      class.letters.has(letter) == (@class_of.get(letter) == class.name)
    }
  }

  claim every _, name in @class_of {
    any class in result { class.name == name }
  }

  var found = List<Class>()
  for _, name in @class_of {
    if found.any(class => class.name == name) { continue }
    found.push(Class { name, letters: @members(:class(name)) })
  }

  found
}
