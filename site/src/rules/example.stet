// Makes up ten years of kerning for a serif typeface, with the mistakes that ten years bring.
import random
import ./spelling

// For each shape on the left of a pair: its letters, and its value before each shape on the right.
const designs = """
  A: O -30 T -75 U -35 V -105 W -90 Y -95 t -15 v -60 ’ -90 - -20
  B: A -25 V -25 W -20 Y -35
  DOQ: A -40 T -25 V -45 W -35 X -30 Y -55 . -30
  F: A -80 J -60 a -35 o -30 . -95
  KX: O -35 o -20 u -15 v -55 - -45
  L: T -90 U -25 V -105 W -85 Y -100 v -50 ’ -110
  P: A -90 J -70 a -20 o -30 . -120
  R: O -20 T -45 U -25 V -60 W -50 Y -60 o -15
  T: A -75 O -20 J -50 a -85 n -55 o -90 s -70 u -60 v -70 . -85 - -90 : -50
  U: A -40 . -25
  V: A -115 O -40 J -70 a -100 n -60 o -105 s -80 u -65 v -50 . -125 - -80 : -65
  W: A -100 O -30 J -60 a -85 n -50 o -85 s -65 u -50 v -40 . -100 - -60 : -45
  Y: A -100 O -50 J -70 a -100 n -75 o -110 s -90 u -90 v -80 . -115 - -105 : -80
  ahmn: v -20 ’ -30
  bop: v -20 x -20 . -15 ’ -25
  ce: v -10 x -10 ’ -15
  f: a -15 o -20 ’ 55
  kx: o -20 - -35
  r: a -10 o -15 . -70 - -25
  vwy: a -20 o -20 . -75
  ‘“: A -95 J -60 o -25
  ’”: o -45 s -50 . -70
  -: T -85 V -60 W -45 Y -95
  7: . -90 4 -55
  """

// The shapes on the right of a pair that several letters have.
const right_shapes = Map.of_pairs([
  ("O", "CGOQ"), ("o", "cdeoq"), ("n", "mnpr"), ("v", "vwy"), (".", ".,"), (":", ":;"), ("’", "’”"),
])

const western = "ÀÁÂÃÄÅÇÒÓÔÕÖØÙÚÛÜÝŸàáâãäåçèéêëñòóôõöøùúûüýÿš"
const central = "ĂĄĆČĎĞĶĹĽŁŐŔŘŤȚŮăąćčěķńőŕřśůť"

// What went wrong, or was done on purpose. Each has the letters on the left, those on the right,
// and what happened to their pairs. An empty side means any letter.
type Change = left_out | times(Int) | plus(Int)

const changes: List<(Text, Text, Change)> = [
  ("ĂŤř", "", :left_out),
  ("", "Ÿő", :left_out),
  ("Å", "W", :left_out),
  ("KĶX", "Ø", :left_out),
  ("P", "ą", :left_out),
  ("Á", "V", :times(-1)),
  ("W", "ó", :times(10)),
  ("Â", "", :plus(12)),
  ("", "ý", :plus(-8)),
  ("TȚVWYÝŸ", "ãäõö", :plus(45)),
  ("Ľ", "TȚŤVWYÝ", :plus(70)),
]

const first_tries = """
  # 2016: first tries
  AV -90
  To -70
  LT -110
  P. -140
  Ty -60
  r, -50
  Wa -85
  """

const notes = """
  # 2026: notes from the proofs
  /f /igrave 35
  /f /idieresis 50
  /f /i 0
  /T /Ccaron -20
  /L /quoteright -110
  """

data Line { left: Char, right: Char, value: Int }

pub const list = generate()

fn generate() -> Text {
  var basic: List<Text> = ["# 2018: the basic alphabet, from the AFM file"]
  var accents: List<Text> = ["# 2021: Western accents"]
  var later: List<Text> = ["# 2024: Central European, from a spreadsheet"]
  for at, line in lines() {
    (left, right) = (name_of(line.left), name_of(line.right))
    if central.contains("{line.left}") or central.contains("{line.right}") {
      later.push("{respelled(line.left, at)}\t{right}\t{line.value}")
    } else if western.contains("{line.left}") or western.contains("{line.right}") {
      accents.push("{left} {right} {line.value}")
    } else {
      basic.push("KPX {left} {right} {line.value}")
    }
  }

  [first_tries, basic.join("\n"), accents.join("\n"), later.join("\n"), notes].join("\n\n") + "\n"
}

fn lines() -> List<Line> {
  accents = (western + central).chars.list().group_by(letter => plain_of(letter))
  var found = List<Line>()
  for plain in plain_lines() {
    for left in [plain.left] + (accents.get(plain.left) else []) {
      for right in [plain.right] + (accents.get(plain.right) else []) {
        if changed(Line { left, right, value: plain.value }) is some(line) { found.push(line) }
      }
    }
  }

  found
}

// Letters of one shape were kerned by eye on different days, so they don't quite agree.
fn plain_lines() -> List<Line> {
  var found = List<Line>(), eye = random.new(1966)
  for design in designs.lines() {
    (lefts, some(values)) = design.cut_text(": ") else panic("a design has a colon")
    for couple in values.words().list().chunks(2) {
      value = couple[1].to_int() else panic("a shape has a number after it")
      for left in lefts.chars {
        for right in (right_shapes.get(couple[0]) else couple[0]).chars {
          error = if eye.below(3) == 0 { eye.below(13) - 6 } else { 0 }
          found.push(Line { left, right, value: value + error })
        }
      }
    }
  }

  found
}

fn changed(take line: Line) -> Line? {
  for (lefts, rights, change) in changes {
    if not (lefts.is_empty() or lefts.contains("{line.left}")) { continue }
    if not (rights.is_empty() or rights.contains("{line.right}")) { continue }
    line.value = match change {
      :left_out => return none
      :times(factor) => line.value * factor
      :plus(units) => line.value + units
    }
  }

  line
}

fn plain_of(letter: Char) -> Char {
  base = spelling.base_of(name_of(letter)) else panic("these all have accents")
  Char(base[0])
}

fn name_of(letter: Char) -> Text {
  spelling.standard_name("{letter}") else panic("a character is always a letter")
}

// The spreadsheet had some letters typed out, and some by their codes.
fn respelled(letter: Char, at: Int) -> Text {
  if not "ĄČĎŁŘąčě".contains("{letter}") { return name_of(letter) }
  match at % 5 {
    0 => "{letter}"
    1 => "uni{Int(letter).hex(4).upper_ascii()}"
    else => name_of(letter)
  }
}
