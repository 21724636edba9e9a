// Lays out the map: a row for each left letter and a column for each right one, sorted into
// classes.
import ./alphabet { Alphabet }
import ./approval { Condensed }
import ./classes { Classes }
import ./pairs { Pair, Side, Units }

// A letter that has no class gets twice this, so that there's room for its label.
const column_width = 10
const row_height = 8

// The number of shades each way, and the share of an em that gets the darkest.
pub const shade_count = 8
const darkest_per_mille = 120

pub data Extent { start: Int, size: Int }

pub fn Extent.middle(self) -> Int { @start + @size / 2 }

// A class, or a letter that has none. `name` is its first letter's.
pub data Band { key name: Text, extent: Extent }

pub data Axis { bands: List<Band> = [], letters: Map<Text, Extent> = Map(), length: Int = 0 }

// A class of the designer's own gets its band even if it has no pairs.
fn axis(take letters: Set<Text>, classes: Classes, alphabet: Alphabet, unit: Int) -> Axis {
  letters.extend(classes.class_of.keys())
  var laid = Axis {}
  in_order = letters.keys().sorted_by(letter => alphabet.rank(letter))
  for _, members in in_order.group_by(letter => classes.party_of(letter)) {
    size = if members.size == 1 { 2 * unit } else { unit }
    laid.bands.push(Band {
      name: members[0],
      extent: Extent { start: laid.length, size: size * members.size },
    })

    for letter in members {
      laid.letters[letter] = Extent { start: laid.length, size }
      laid.length += size
    }
  }

  laid
}

pub fn Axis.letter_at(self, position: Int) -> Text? {
  @letters.keys()
    .first_where(letter => 0 <= position - @letters[letter].start < @letters[letter].size)
}

// The paths are SVG's. Each mark is a line of no length, whose round ends make a dot.
pub data Chart {
  rows: Axis,
  columns: Axis,
  cells_by_shade: Map<Int, Text> = Map(),
  exception_marks: Text = "",
  oversight_marks: Text = "",
}

// `listed` gives a place to letters whose pairs have all gone to zero.
pub fn Chart.new(
  condensed: Condensed,
  listed: [Pair],
  flagged: [Pair],
  alphabet: Alphabet,
  units_per_em: Int,
) -> Chart {
  kerning = condensed.kerning
  pairs = condensed.expanded.keys() + listed + flagged
  var chart = Chart {
    rows: axis(letters_on(:left, pairs), kerning.left, alphabet, row_height),
    columns: axis(letters_on(:right, pairs), kerning.right, alphabet, column_width),
  }

  for pair, value in condensed.expanded {
    if value != 0 {
      cell = chart.cell(pair)
      chart.cells_by_shade.get_or_insert(shade(value, units_per_em), "").add(cell)
    }

    if kerning.deciding(pair) is some(scope) and kerning.is_exception(scope) {
      chart.exception_marks += chart.mark(pair)
    }
  }

  chart.oversight_marks = flagged.map(pair => chart.mark(pair)).join("")
  chart
}

fn letters_on(side: Side, pairs: [Pair]) -> Set<Text> {
  var letters = Set<Text>()
  for pair in pairs { letters.add(pair.on(side)) }
  letters
}

fn Chart.cell(self, pair: Pair) -> Text {
  (row, column) = (@rows.letters[pair.left], @columns.letters[pair.right])
  "M{column.start} {row.start}h{column.size}v{row.size}h-{column.size}z"
}

fn Chart.mark(self, pair: Pair) -> Text {
  "M{@columns.letters[pair.right].middle()} {@rows.letters[pair.left].middle()}h0"
}

// It's negative for a pair that's tightened, and 0 only for one with no adjustment.
fn shade(value: Units, units_per_em: Int) -> Int {
  depth = (Int(value).abs() * 1000 * shade_count).ceil_div(units_per_em * darkest_per_mille)
  min(depth, shade_count) * if value < 0 { -1 } else { 1 }
}

expect [-900, -120, -16, -15, -1, 30].map(value => shade(value, 1000)) == [-8, -8, -2, -1, -1, 2]
expect shade(-120, 2048) == -4
