import ./helpers { font_of }
import ./project { Project }

// The letters that these spellings are placed as, with a ? after each that's waiting.
fn meant(project: Project, spellings: Str) -> Text {
  font = font_of(project)
  font.to_save(spellings.words().list().map(word => Text(word)))
    .map(saved => font.present_name(saved))
    .map(letter => if font.has(letter) { letter } else { "{letter}?" })
    .join(" ")
}

test "any spelling means the list's letter, and one that the list lacks is waiting" {
  project = Project { list: "uni00C1 V -80\nÓ comma -20" }
  expect meant(project, "Á Aacute /u00C1 A\u{301} uni00D3 , uni00C9 f_i")
    == "uni00C1 uni00C1 uni00C1 uni00C1 Oacute comma Eacute? f_i?"
}

test "the character set has its accented letters, even where the list lacks the plain one" {
  expect meant(Project { list: "A V -80", coverage: :western }, "Á uni00E9 ő e")
    == "Aacute eacute ohungarumlaut? e?"
}

test "a glyph that's kept apart stands for no other, listed or not" {
  apart = Set.of([Text("uni015E")])
  expect meant(Project { list: "Scedilla uni015E 5", kept_apart: apart }, "Ş /uni015E u015E")
    == "Scedilla uni015E Scedilla"
  expect meant(Project { list: "Scedilla V 5", kept_apart: apart }, "uni015E") == "uni015E?"
  expect meant(Project { list: "uni015E V 5", kept_apart: apart }, "Scedilla Ş")
    == "Scedilla? uni015E"
}

test "twins are two glyphs where both are listed or both are given, unless they're joined" {
  (both, one) = (Project { list: "Tcommaaccent uni021A 5" }, Project { list: "uni021A V 5" })
  expect meant(both, "Tcommaaccent Ț") == "Tcommaaccent uni021A"
  expect meant(one, "Tcommaaccent") == "uni021A"
  expect meant(one, "Tcommaaccent uni021A") == "Tcommaaccent? uni021A"
  expect meant(Project {}, "Tcommaaccent uni021A Ț") == "Tcommaaccent? uni021A? uni021A?"
  expect meant(Project { ..one, joined: Set.of([Twins.capital]) }, "Tcommaaccent uni021A")
    == "uni021A uni021A"
}

test "a waiting letter turns up under whichever name the list gives it" {
  (given, listed) = each(
    ("Ó", "uni00D3"),
    ("uni00D3", "Oacute"),
    ("Ț", "uni021A"),
    ("Ț", "Tcommaaccent"),
    ("uni021A", "uni021A"),
  )
  saved = font_of(Project { list: "A V -80" }).to_save([given])[0]
  expect font_of(Project { list: "{listed} V -80" }).present_name(saved) == listed
}

test "a place follows a glyph that the list merges into a twin" {
  expect font_of(Project { list: "uni021A uni021A 5\nu021A V 5" }).present_name("u021A")
    == "uni021A"
}
