import ./helpers { font_of, places_of }
import ./project { Project }

fn font() -> Repertoire {
  font_of(Project { list: "O V -30\nOacute V -30\na-b o -70" })
}

fn reason(file: Str) -> Text {
  _ = pasted(file, font()) catch refusal { return refusal.reason }
  "none"
}

test "empty classes are skipped, and a name or a letter can come once on each side" {
  read = pasted("@L_a = []; @L_a = [O Ó uni00D3]; @R_a = [O a-b]; @R_b = [];", font())
  expect read.class_count == 2
  expect read.left.places(font()) == places_of(["a: O Oacute"])
  expect read.right.places(font()) == places_of(["a: O a-b"])
}

test "a text is refused with the reason" {
  for file in ["", "A V -80", "@L_a = [];", "@Other = [A];", "<dict></dict>"] {
    expect reason(file).starts_with("This has no class")
  }

  expect reason("@R_a = [O]; @R_a = [V];") == "@R_a comes twice."
  expect reason("@L_a = [Oacute]; @L_b = [uni00D3];") == "Oacute is in both @L_a and @L_b."
  expect reason("@L_a = [É]; @L_b = [\\uni00C9];") == "Eacute is in both @L_a and @L_b."
  expect reason("@L_a = [Ț]; @L_b = [uni021A];") == "uni021A is in both @L_a and @L_b."
  for word in ["@Other", "\\7", "A,", "ÁV", "a-z"] {
    expect reason("@L_a = [O {word}];").starts_with("@L_a can't be read. “{word}” is")
  }

  expect reason("@L_ = [O];") == "@L_ can't be read. A class needs a name."
  expect reason("<key>public.kern2.my class</key><array><string>O</string></array>")
    .starts_with("public.kern2.my class can't be read. “my class” can't be")
}
