// The pairs as a table of numbered letters, which is quicker to search than their names.
import ./alphabet { Alphabet }
import ./classes { Classes }
import ./pairs { Pairs, Side, Units }
import ./places { Places }

data Cell { row: Int, column: Int, value: Units }

pub type Grid {
  pub readonly names: List<Text>,
  // For each letter, the number of that letter without its accents.
  pub readonly families: List<Int>,
  pub readonly left: Places,
  pub readonly right: Places,
  cells: List<Cell>,
}

pub fn Grid.new(
  pairs: Pairs,
  alphabet: Alphabet,
  left: Places = Places {},
  right: Places = Places {},
) -> Grid {
  claim identical(result.left, left) and identical(result.right, right)

  var letters = Set.of(alphabet.names())
  var cells = List<Cell>()
  for pair, value in pairs {
    if value == 0 { continue }
    cells.push(Cell {
      row: number_of(edit letters, pair.left),
      column: number_of(edit letters, pair.right),
      value,
    })
  }

  for letter in left.present() + right.present() { letters.add(letter) }

  names = letters.keys()
  families = names.map(name => number_of(edit letters, alphabet.plain(name)))
  Grid { names, families, left, right, cells }
}

pub fn Grid.places(self, side: Side) -> read Places {
  if side == :left { @left } else { @right }
}

// It's also true of two letters that the designer hasn't placed.
pub fn Grid.share_a_place(self, side: Side, one: Int, other: Int) -> Bool {
  places = @places(side).of
  places.is_empty() or places.get(@names[one]) == places.get(@names[other])
}

fn number_of(edit letters: Set<Text>, name: Str) -> Int {
  letters.add(name)
  letters.position(name) else panic("it was just added")
}

// The letters on one side, in groups. A letter that has no class is in a group by itself.
pub data Groups { members: List<List<Int>> }

pub fn Grid.groups_of(self, classes: Classes) -> Groups {
  numbers = List.filled_by(@names.size, letter => letter)
  Groups { members: numbers.group_by(letter => classes.party_of(@names[letter])).values() }
}

// The classes that were found, each named after its first letter. They have no placed letters.
pub fn Grid.found_classes(self, side: Side, groups: Groups) -> Classes {
  var classes = Classes {}
  for group in groups.members {
    if group.size == 1 { continue }
    members = group.filter(letter => not @places(side).of.has(@names[letter]))
    if members.size == 1 { continue }
    for letter in members { classes.class_of[@names[letter]] = @names[members[0]] }
  }

  classes
}

// The pairs where a left group meets a right one, row by row, with 0 for those that aren't listed.
pub data Block { left: Int, right: Int, width: Int, values: List<Units> }

// Leaves out the blocks that have no adjustments, which are most of them.
pub fn Grid.blocks(self, left: Groups, right: Groups) -> List<Block> {
  (rows, columns) = (@seats_in(left), @seats_in(right))
  var blocks = List<Block>(), positions = Map<Int, Int>()
  for cell in @cells {
    (row, column) = (rows[cell.row], columns[cell.column])
    at = positions.get_or_insert(row.group * right.members.size + column.group, blocks.size)
    if at == blocks.size {
      (height, width) = (left.members[row.group].size, right.members[column.group].size)
      blocks.push(Block {
        left: row.group,
        right: column.group,
        width,
        values: List.filled(height * width, 0),
      })
    }

    edit block = blocks[at]
    block.values[row.rank * block.width + column.rank] = cell.value
  }

  blocks
}

data Seat { group: Int, rank: Int }

fn Grid.seats_in(self, groups: Groups) -> List<Seat> {
  var seats = List.filled(@names.size, Seat { group: 0, rank: 0 })
  for group, members in groups.members {
    for rank, letter in members { seats[letter] = Seat { group, rank } }
  }

  seats
}
