fn read_pairs(list: Str) -> List<Text> {
  read_list(list).entries.map(entry => "{entry.pair.left} {entry.pair.right} {entry.value}")
}

fn faults(list: Str) -> List<Fault> { read_list(list).skipped.map(skipped => skipped.fault) }

test "a pair can be written in many ways" {
  line = each(
    "A V -80",
    "  A\tV\t-80\r",
    "AV -80",
    "A,V,-80",
    "A;V;-80",
    "A, V, -80",
    `"A","V","-80"`,
    "KPX A V -80",
    "pos A V -80;",
    "pos A V -80 ;",
    "A V −80",
    "A V -80.00",
    "A V -80 # too tight?",
    "AV -80 # old",
    "\u{feff}A\u{a0}V -80",
  )
  expect read_pairs(line) == ["A V -80"] and faults(line).is_empty()
}

test "punctuation can be a letter too" {
  expect read_pairs(
    "T , -90\n, ’ -5\nT. -70\nT ; -20\n7 4 +30\nA # 5\n[ j 40\n\" A -60\n@ T 0\n[j 9"
  )
    == [
      "T , -90", ", ’ -5", "T . -70", "T ; -20", "7 4 30", "A # 5", "[ j 40", "\" A -60", "@ T 0",
      "[ j 9",
    ]
}

expect read_pairs("A\u{301}V -80") == ["A\u{301} V -80"]

test "only the pairs of an AFM file are read, and the list can go on after it" {
  list = """
    StartFontMetrics 4.1
    Comment UniqueID 43065
    C 65 ; WX 722 ; N A ;
    StartKernPairs 1
    KPX A V -80
    EndKernPairs
    EndFontMetrics
    T o -70
    """
  expect read_pairs(list) == ["A V -80", "T o -70"] and faults(list).is_empty()
}

test "no pair goes missing from an AFM file that's cut short, or that kerns both ways" {
  list = "StartFontMetrics 4.1\nKP A V -80 0\nT o -70\nC 4 -10"
  expect read_pairs(list) == ["T o -70", "C 4 -10"] and faults(list) == [:shape]
}

test "a line that can't be read is reported with its number" {
  reading = read_list("# since 2019\n\nA V\nfeature kern \{\npos T o -70;\n} kern;")
  expect reading.skipped == [Skipped { line: 3, text: "A V", fault: :shape }]
  expect reading.entries.map(entry => entry.line) == [5]
}

expect faults("left,right,value\nA V -\nA V 1e3") == [:number, :number, :number]
expect faults("A V -12.5") == [:fraction]
expect faults("A V 32768\nA V -32768\nA V 99999999999999999999") == [:too_large, :too_large]
expect faults("ÁV o 5") == [:name]
expect faults("pos @L_A V -80;\npos [A B] V -80;\npublic.kern1.A V -80") == [:class, :class, :class]

// Read as a glyph, it would take the place of a group in kerning.plist.
test "a UFO's group is never taken for a glyph" {
  line = each("public.kern1.A,V,-80", `"A";"public.kern2.V";"-80"`, "/public.kern1.A V -80")
  expect read_pairs(line) == [] and faults(line) == [:class]
}

test "a rule for one glyph, or for numbered glyphs, isn't taken for a pair" {
  list = "pos A 10;\nKPX A -80\npos \\1 \\2 -80;"
  expect read_pairs(list) == [] and faults(list) == [:shape, :shape, :name]
}

// What a rule in a feature file or an AFM file may have between its keyword and its number.
table Operand | written: Str  | is_glyph: Bool {
  letter      | "A"           | true
  alternate   | "a.sc"        | true
  escaped     | "\\mark"      | true
  numbered    | "\\7"         | false
  class       | "@L_A"        | false
  in_context  | "V'"          | false
  record      | "<0 0 -20 0>" | false
}

type Operands = List<Operand> where it.size <= 3

test "a rule is read if it's for two named glyphs, and is listed otherwise" (
  operands: Operands,
  value: Units,
) {
  (keyword, ending) = each(("KPX", ""), ("pos", ";"), ("pos", " ;"), ("position", ";"))
  rule = operands.map(it => "{it.written} ").join("") + "{value}"
  line = "{keyword} {rule}{ending}"
  if operands.size == 2 and operands.all(it => it.is_glyph) {
    expect read_pairs(line) == [rule]
  } else {
    expect read_pairs(line) == [] and faults(line).size == 1
  }
}

test "a pair that starts like a comment or an AFM file's heading is listed" {
  line = each("# 4 -20", "#4 -20", "#,4,-20", "# four -20", "# 4 −20 # new", "Weight A -20")
  expect read_pairs(line) == [] and faults(line).size == 1
}

expect faults("# 4 -20\nWeight\tA\t-20") == [:number_sign, :heading]
expect read_pairs("/Weight A -20") == ["/Weight A -20"]
expect read_list("#\n#A V -80\n# A V -80\n#AV -80\n# draft 2\nFamilyName Univers 55") == Reading {}

test "any two characters and any value read back" (left: Char, right: Char, value: Units) {
  if [left, right].any(c => c.is_space() or c is '\u{a0}' | '\u{feff}' | '\u{b}') or left == '#' {
    return
  }

  expect read_pairs("{left} {right} {value}") == ["{left} {right} {value}"]
}

test "in every layout, a pair is either read as it was written or listed" {
  layout = each(
    "@1 @2 -20",
    "@1\t@2\t−20 # new",
    "@1@2 -20",
    "@1,@2,-20",
    "@1;@2;-20",
    "@1, @2, -20",
    "KPX @1 @2 -20",
    "pos @1 @2 -20;",
  )
  (opening, some(rest)) = layout.cut_text("@1") else panic("it has a left letter")
  (between, some(ending)) = rest.cut_text("@2") else panic("it has a right letter")
  typed = List.filled_by(94, at => "{Char(u8('!' + at))}") + ["Á"]
  named = if between.is_empty() { [] } else { afm_keys.keys() + ["CC", "CH", "pos", "feature"] }
  var lost = List<Text>()
  for left in typed + named {
    for right in if between.is_empty() { typed } else { typed + ["four", "uni0416"] } {
      // A row can't have its own divider as a cell, and the # of a comment isn't a letter.
      if right is "," | ";" | "#" and (between == right or ending.contains(right)) { continue }
      line = "{opening}{left}{between}{right}{ending}"
      if read_pairs(line) != ["{left} {right} -20"] and faults(line).is_empty() { lost.push(line) }
    }
  }

  expect lost == []
}

test "in every layout, a comment straight after the adjustment changes nothing about its line" {
  layouts = [
    "@1 @2 @3", "@1\t@2\t@3;", "@1@2 @3", "@1,@2,@3", "@1;@2;@3", "@1, @2, @3", `"@1","@2","@3"`,
    "KPX @1 @2 @3", "pos @1 @2 @3;", "pos @1 @2 @3 ;", "position @1 @2 @3;",
  ]
  (letters, comment) =
    (["A", "7", "#", "/#", "Weight"], each("#", "#x", "# a b", "#1,2;3;4", "##5#", "#see @L_A"))
  var changed = List<Text>()
  for layout in layouts {
    for left in letters {
      for right in letters {
        for number in ["-20", "−20", "7", "1.5", "99999"] {
          line = layout.replace("@1", left).replace("@2", right).replace("@3", number)

          // A line in no layout has no adjustment. It's still listed, perhaps with other advice.
          is_same = read_pairs(line + comment) == read_pairs(line)
            and faults(line + comment).size == faults(line).size
            and (faults(line) is [:shape | :heading] or faults(line + comment) == faults(line))
          if not is_same { changed.push(line) }
        }
      }
    }
  }

  expect changed == []
}

test "a # anywhere else in a word starts no comment" {
  line = each("A V#x -20", "A 7# -20", "A V x#5", "A V -#5", "A,V,#5", "A # -20 #x")
  expect read_pairs(line) == [] and faults(line).size == 1
}

test "no text makes the reader panic" (list: Text) { _ = read_list(list) }
