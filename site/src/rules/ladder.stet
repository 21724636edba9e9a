// Stage 5 finds classes for every tolerance at once, so that the slider has only to pick a step.
import ./classes { Classes }
import ./drafting { count_rules, draft }
import ./grid { Block, Grid, Groups }
import ./grouping { Likeness, joined }
import ./kerning { Kerning }
import ./pairs { Side }
import ./places { is_kept }
import ./tolerance { Tolerance, max_tolerance }

// `tolerance` is how much of the allowance this step uses. Its classes are just the found ones, and
// its count takes in the designer's own too.
pub data Step { tolerance: Tolerance, left: Classes, right: Classes, rule_count: Int }

// There's a step for each tolerance. Where a higher one saves nothing, the step below is kept, so
// that no pair moves for nothing.
pub fn climb(grid: Grid) -> List<Step> {
  claim result.size == max_tolerance + 1
  claim every at, step in result { step.tolerance <= at }
  claim every at in 1..result.size { result[at].rule_count <= result[at - 1].rule_count }

  var search = Search(grid), steps = List<Step>()
  for tolerance in 0..max_tolerance + 1 {
    search.improve(grid, tolerance)
    step = search.step(grid, tolerance)
    steps.push(
      if steps.last() is some(below) and below.rule_count <= step.rule_count { below } else { step }
    )
  }

  steps
}

pub fn Step.draft(self, grid: Grid) -> Kerning {
  claim is_kept(grid.left, result.left) and is_kept(grid.right, result.right)

  draft(grid, @left, @right, @tolerance)
}

// The designer's classes needn't be of letters that behave alike, so the search sees each as the
// groups that it finds inside it. Taken whole, one would hide the pairs that few of its letters
// have.
type Search { left: Groups, right: Groups, blocks: List<Block> }

fn Search.new(grid: Grid) -> Search {
  alone = grid.groups_of(Classes {})
  Search { left: alone, right: alone, blocks: grid.blocks(alone, alone) }
}

// Classes on one side make the letters on the other look more alike, so the sides take turns.
fn Search.improve(edit self, grid: Grid, tolerance: Tolerance) {
  for likeness in Likeness.all {
    for side in Side.all { @join(grid, side, likeness, tolerance) }
  }
}

fn Search.join(edit self, grid: Grid, side: Side, likeness: Likeness, tolerance: Tolerance) {
  edit groups = if side == :left { @left } else { @right }
  fewer = joined(grid, groups, @blocks, side, likeness, tolerance)
  if fewer.members.size == groups.members.size { return }
  groups = fewer
  @blocks = grid.blocks(@left, @right)
}

fn Search.step(self, grid: Grid, tolerance: Tolerance) -> Step {
  (left, right) = (grid.found_classes(:left, @left), grid.found_classes(:right, @right))
  rule_count = if grid.left.of.is_empty() and grid.right.of.is_empty() {
    count_rules(@blocks, tolerance)
  } else {
    (rows, columns) = (grid.groups_of(grid.left.over(left)), grid.groups_of(grid.right.over(right)))
    count_rules(grid.blocks(rows, columns), tolerance)
  }

  Step { tolerance, left, right, rule_count }
}
