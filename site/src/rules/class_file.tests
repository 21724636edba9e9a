fn read(file: Str) -> List<Text> {
  read_classes(file).map(it => "{it.side.name} {it.name}: {it.spellings.join(" ")}")
}

test "a feature file's classes are read however they're laid out, and all else is passed over" {
  file = """
    \u{feff}include(other.fea)
    @L_round=[O Ó # and not C
      \\Q];@R_a.b-1 = [ m\tn ] ;
    # @L_old = [X];
    @Uppercase = [A - Z @L_round];
    @MMK_L_x = [x];
    table name \{ nameid 9 "No. #1; @L_quoted = [q];"; } name;
    feature kern \{
      @R_none = [];
      pos @L_round @R_a.b-1 -20;
      enum pos
        @L_round V -30;
    } kern;
    """
  expect read(file.replace("\n", each("\n", "\r\n", "\r")))
    == ["left round: O Ó \\Q", "right a.b-1: m n", "right none: "]
}

test "a feature file's class that can't be read is refused" {
  broken = each(
    "@L_a = [A B",
    "@L_a = [A B;",
    "@L_a = [A B]",
    "@L_a = [A] [B];",
    "@L_a = [A [B]];",
    "@L_a = [A\n@L_b = [B];",
    "@L_a = @Uppercase;",
    "@L_a = [A - Z];",
    "@L_a [A];",
    "@L_a b = [A];",
  )
  expect read("@R_fine = [A];\n{broken}") fails Refusal { .. }
}

test "a plist's kerning groups are read, and its other groups are passed over" {
  file = """
    <?xml version="1.0" encoding="UTF-8"?>
    <plist version="1.0"><dict>
      <!-- <key>public.kern1.old</key><array><string>X</string></array> -->
      <key>vowels</key><array><string>a</string><string>public.kern1.x</string></array>
      <key>public.kern1.round</key>
      <array><string>O</string> <!-- and --> <string> Ó </string><string>&amp;</string></array>
      <key>public.kern2.none</key><array />
      <key>public.kern2.nil</key><array></array>
    </dict></plist>
    """
  expect read(file) == ["left round: O Ó &", "right none: ", "right nil: "]
}

test "a plist's group that can't be read is refused" {
  broken = each(
    "",
    "</key>",
    "</key><array><string>A</string>",
    "</key><array><string>A</array>",
    "</key><array>A</array>",
    "</key><array><integer>5</integer></array>",
    "</key><dict><key>V</key><integer>-80</integer></dict>",
  )
  expect read("<dict><key>public.kern1.a{broken}") fails Refusal { .. }
}

const scraps: List<Text> = [
  "@L_a", "=", "[", "]", ";", " ", "\n", "\"", "#", "é", "\u{b}", "<", ">", "<!--", "-->", "<key>",
  "public.kern1.a", "</key>", "<array>", "</array>", "<string>", "</string>",
]

test "no text makes the reader panic or hang" (picks: List<u8>) {
  _ = read(picks.map(pick => scraps[pick % scraps.size]).join("")) catch _ { return }
}
