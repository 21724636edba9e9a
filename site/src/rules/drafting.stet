// Writes the rules for a given set of classes, using as few as it can find.
import ./classes { Classes, Party }
import ./grid { Block, Grid, Groups }
import ./kerning { Kerning, Scope }
import ./pairs { Side, Units, distance }
import ./places { Places, is_kept }
import ./span { stand_in }
import ./tolerance { Tolerance }

// A rule within a block. With no row it covers every row, and likewise for the column.
data Patch { row: Int? = none, column: Int? = none, value: Units }

// The found classes can be any at all, even those from before the designer's latest edit.
pub fn draft(
  grid: Grid,
  found_left: Classes,
  found_right: Classes,
  tolerance: Tolerance,
) -> Kerning {
  claim is_kept(grid.left, result.left) and is_kept(grid.right, result.right)

  (left, right) = (with_hers(grid, :left, found_left), with_hers(grid, :right, found_right))
  (rows, columns) = (grid.groups_of(left), grid.groups_of(right))
  var rules = Map<Scope, Units>()
  for block in grid.blocks(rows, columns) {
    for patch in patches(block, tolerance) {
      scope = Scope {
        left: party(grid, left, rows.members[block.left], patch.row),
        right: party(grid, right, columns.members[block.right], patch.column),
      }

      rules[scope] = patch.value
    }
  }

  Kerning {
    left: only_used(left, grid.left, rules.keys().map(scope => scope.left)),
    right: only_used(right, grid.right, rules.keys().map(scope => scope.right)),
    rules,
  }
}

pub fn count_rules(blocks: [Block], tolerance: Tolerance) -> Int {
  blocks.sum(block => patches(block, tolerance).size)
}

fn with_hers(grid: Grid, side: Side, found: Classes) -> Classes {
  grid.places(side).over(grid.found_classes(side, grid.groups_of(found)))
}

fn party(grid: Grid, classes: Classes, members: [Int], rank: Int?) -> Party {
  if rank is some(at) { return :letter(grid.names[members[at]]) }
  classes.party_of(grid.names[members[0]])
}

// A high tolerance can take away all of a class's rules. It then goes, unless it's one of hers.
fn only_used(classes: Classes, places: Places, parties: [Party]) -> Classes {
  used = Set.of(parties)
  Classes {
    class_of: classes.class_of.filter(
      (letter, name) => places.of.has(letter) or used.has(:class(name))
    ),
  }
}

// The block either has a rule of its own or is left at zero, whichever takes fewer rules in all.
fn patches(block: Block, tolerance: Tolerance) -> List<Patch> {
  if misfits(block.values, 0, tolerance) == 0 { return [] }
  value = stand_in(block.values, tolerance)
  if misfits(block.values, value, tolerance) == 0 { return [Patch { value }] }

  with_rule = [Patch { value }] + exceptions(block, value, tolerance)
  without = exceptions(block, 0, tolerance)
  if without.size < with_rule.size { without } else { with_rule }
}

fn misfits(values: [Units], given: Units, tolerance: Tolerance) -> Int {
  values.count(value => distance(value, given) > tolerance)
}

// Patches whole columns, then whole rows, and then single pairs, since each overrides the last.
fn exceptions(block: Block, usual: Units, tolerance: Tolerance) -> List<Patch> {
  rows = block.values.chunks(block.width).list()
  var found = List<Patch>(), by_column = List.filled(block.width, usual)
  for column in 0..block.width {
    values = rows.map(row => row[column])
    value = stand_in(values, tolerance)
    if misfits(values, value, tolerance) + 1 < misfits(values, usual, tolerance) {
      found.push(Patch { column, value })
      by_column[column] = value
    }
  }

  for row, values in rows {
    found.append(row_exceptions(row, values, by_column, tolerance))
  }

  found
}

fn row_exceptions(row: Int, values: [Units], given: [Units], tolerance: Tolerance) -> List<Patch> {
  one_by_one = pair_exceptions(row, values, given, tolerance)
  if one_by_one.size < 2 { return one_by_one }

  value = stand_in(values, tolerance)
  together = [Patch { row, value }]
    + pair_exceptions(row, values, List.filled(values.size, value), tolerance)
  if together.size < one_by_one.size { together } else { one_by_one }
}

fn pair_exceptions(row: Int, values: [Units], given: [Units], tolerance: Tolerance) -> List<Patch> {
  var found = List<Patch>()
  for column, value in values {
    if distance(value, given[column]) > tolerance { found.push(Patch { row, column, value }) }
  }

  found
}
