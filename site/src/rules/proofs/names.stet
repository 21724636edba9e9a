// The steps that prove the claims of `unify`.
part of names

// A letter is named by one of its glyph names, if it has any. That's one that isn't apart, if it
// has such a one, or else a twin's code.
spec fn has_its_name(namer: Namer, standard: Text, letter: NamedLetter) -> Bool {
  if every written in letter.spellings { as_glyph_name(written) is none } {
    return letter.name == standard
  }

  (any written in letter.spellings { as_glyph_name(written) == letter.name })
    and (namer.twins_of(letter.name)?.coded == letter.name
      or (every written in letter.spellings {
        as_glyph_name(written) is none or namer.is_apart(written)
      })
      or any written in letter.spellings {
        as_glyph_name(written) == letter.name and not namer.is_apart(written)
      })
}

// `letters` has each spelling under its letter, and nothing else.
spec fn are_its_letters(namer: Namer, letters: Map<Text, NamedLetter>) -> Bool {
  (every written, _ in namer.uses {
    letters.get(letter_of(written)) is some(letter) and letter.spellings.has(written)
  })
    and (every standard, letter in letters { has_its_name(namer, standard, letter) })
    and every standard, letter in letters {
      every written in letter.spellings {
        namer.uses.has(written) and letter_of(written) == standard
      }
    }
}

// What a spelling is given: its own name if it's apart, and otherwise its letter's.
spec fn is_named(namer: Namer, letters: Map<Text, NamedLetter>, written: Text, name: Text) -> Bool {
  letter = letters.get(letter_of(written)) else return false
  namer.uses.has(written)
    and if namer.is_apart(written) { as_glyph_name(written) == name } else { name == letter.name }
}

spec fn is_shown(name_of: Map<Text, Text>, names: Set<Text>, variants: [Variant]) -> Bool {
  (every _, name in name_of { names.has(name) })
    and (every variant in variants { name_of.get(variant.spelling) == variant.read_as() })
    and every written, name in name_of {
      name == written or any variant in variants { variant.spelling == written }
    }
}

proof fn namer_follows_the_list(namer: Namer, entries: [Entry]) {
  require every written: Text { namer.uses.has(written) == is_listed(entries, written) }

  claim every glyph: Text {
    every twins: Twins {
      (namer.twins_of(glyph) == twins) == is_twin(entries, glyph, twins)
    }
  }

  claim every written: Text {
    namer.is_apart(written) == stands_apart(written, entries, namer.kept_apart, namer.joined)
  }

  prove every entry in entries {
    namer.uses.has(entry.pair.left) and namer.uses.has(entry.pair.right)
  }

  prove every glyph: Text { namer.lists(glyph) == has_glyph(entries, glyph) }
}

proof fn each_name_is_its_letters(
  namer: Namer,
  letters: Map<Text, NamedLetter>,
  name_of: Map<Text, Text>,
) {
  require are_its_letters(namer, letters)
  require every written, _ in namer.uses { name_of.has(written) }
  require every written, name in name_of { is_named(namer, letters, written, name) }

  claim every written, name in name_of {
    every other, other_name in name_of {
      letter_of(other) != letter_of(written)
        or other_name == name
        or namer.is_apart(written)
        or namer.is_apart(other)
    }
  }

  claim every written, name in name_of { is_a_name_for(letter_of(written), name, name_of) }

  prove every standard, letter in letters { is_a_name_for(standard, letter.name, name_of) } by {
    prove every written in letter.spellings {
      name_of.has(written) and letter_of(written) == standard
    }
  }
}

proof fn nothing_joins_a_glyph_apart(
  namer: Namer,
  letters: Map<Text, NamedLetter>,
  name_of: Map<Text, Text>,
) {
  require are_its_letters(namer, letters)
  require every written, name in name_of { is_named(namer, letters, written, name) }

  claim every written, name in name_of {
    every other, other_name in name_of {
      if namer.is_apart(written) and other_name == name {
        as_glyph_name(other) is none
          or as_glyph_name(other) == name
          or namer.twins_of(name)?.coded == name
      }
    }
  }

  prove every written, name in name_of {
    namer.is_apart(written)
      or as_glyph_name(written) is none
      or namer.twins_of(name)?.coded == name
      or any source in letters[letter_of(written)].spellings {
        as_glyph_name(source) == name and not namer.is_apart(source)
      }
  }
}

proof fn glyph_names_keep_their_letters(name_of: Map<Text, Text>) {
  require every written, name in name_of { is_a_name_for(letter_of(written), name, name_of) }

  claim every written, name in name_of {
    name == letter_of(written) or if letter_of(name) returns meant { meant == letter_of(written) }
  }

  prove every written, _ in name_of {
    if as_glyph_name(written) is some(glyph) and letter_of(glyph) returns meant {
      meant == letter_of(written)
    }
  } by {
    if as_glyph_name(written) is some(glyph) {
      spelling.glyph_name_is_the_same_letter(written, glyph)
    }
  }
}
