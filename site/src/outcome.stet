// The classes and rules at the chosen tolerance. The search for classes runs in a worker.
import worker
import ./pipeline
import ./rules/approval { amend, condense }
import ./rules/grid { Grid }
import ./rules/kerning { Kerning }
import ./rules/ladder { Step, climb }
import ./rules/tolerance { moves }
import ./session

// While a search runs, these are the last one's. The result still keeps the tolerance, since
// `condense` takes any draft, and it has the designer's latest classes, since each draft is made
// with those. But it may have more rules than it will.
pub var steps = List<Step>()
pub var is_searching = true

pub live tolerance = session.project.tolerance
pub live rounding = session.project.rounding
pub live wanted = amend(pipeline.settled, pipeline.fixes, pipeline.verdicts)

live grid =
  Grid(@wanted, pipeline.alphabet, left: pipeline.left_places, right: pipeline.right_places)

live draft = if @steps.get(@tolerance) is some(step) { step.draft(@grid) } else { Kerning {} }

pub live condensed = condense(
  pipeline.settled,
  pipeline.fixes,
  pipeline.verdicts,
  @draft,
  @tolerance,
  rounding: @rounding,
)

pub live kerning = @condensed.kerning

// The pairs that grouping or rounding has moved.
pub live moved = moves(@wanted, @condensed.expanded)

task search {
  restart on @grid

  @is_searching = true
  searched = @grid
  @steps = await worker.run(() => climb(searched)) else climb(searched)
  @is_searching = false
}
