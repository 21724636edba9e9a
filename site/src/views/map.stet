// The map of every pair, beside a close look at the one that's pointed at.
import unicode
import extra/zoomable { Zoomable }
import ../outcome
import ../pipeline
import ../rules/chart { Axis, Chart, shade_count }
import ../rules/pairs { Pair, Side }
import ../rules/places { Place }
import ../rules/writing { party_name }
import ../session
import ./inspector { Inspector }
import ./specimen { label }

// The room for the labels, above the map and to its left.
const margin = 30

live units_per_em = session.project.units_per_em
live flagged = pipeline.fixes.filter(fix => not pipeline.verdicts.has(fix)).map(fix => fix.pair)

live chart =
  Chart(outcome.condensed, outcome.wanted.keys(), @flagged, pipeline.alphabet, @units_per_em)

// Letters that have an open oversight, by the side that it's on.
live suspects = Set.of(pipeline.open_oversights.map(it => (it.subject.side, it.subject.letter)))

pub view PairMap() {
  var chosen: Pair? = none
  var hovered: Pair? = none
  live shown = [@hovered, @chosen, @flagged.first(), outcome.wanted.keys().first()]
    .filter_map(pair => pair)
    .first_where(pair => is_on_map(pair))

  pair = @shown else return

  <div class="with-aside">
    <figure class="card map">
      <Legend/>
      <Zoomable label="Map of the pairs" most={24.0}>
        <Drawing pair={pair} on.hover={@hovered = value} on.choose={@chosen = value}/>
      </Zoomable>
    </figure>
    <aside class="sticky">
      <Inspector
        pair={pair}
        lefts={@chart.rows.letters.keys()}
        rights={@chart.columns.letters.keys()}
        on.choose={(@chosen, @hovered) = (value, none)}
      />
    </aside>
  </div>
}

fn is_on_map(pair: Pair) -> Bool {
  @chart.rows.letters.has(pair.left) and @chart.columns.letters.has(pair.right)
}

fn pair_at(event: PointerEvent) -> Pair? {
  scale = F64(@chart.columns.length + margin) / event.width
  Pair {
    left: try @chart.rows.letter_at(try (event.y * scale).to_int() - margin),
    right: try @chart.columns.letter_at(try (event.x * scale).to_int() - margin),
  }
}

// The inspector's two fields reach every pair by the keyboard.
view Drawing(pair: Pair, on.hover: Pair?, on.choose: Pair) {
  (width, height) = (@chart.columns.length, @chart.rows.length)

  <svg
    viewBox="-{margin} -{margin} {width + margin} {height + margin}"
    class="drawing"
    role="presentation"
    style.max-width="{2 * (width + margin)}px"
    on.pointermove={on.hover(pair_at(event))}
    on.pointerleave={on.hover(none)}
    on.click={if pair_at(event) is some(clicked) { on.choose(clicked) }}
  >
    for shade, cells in @chart.cells_by_shade {
      <path
        class="cells"
        data-shade={shade}
        class.loose={shade > 0}
        d={cells}
        opacity={0.08 + 0.82 * F64(shade.abs()) / F64(shade_count)}
      />
    }
    <g class="row-bands"><Bands side={:left} axis={@chart.rows} across={width}/></g>
    <g class="column-bands"><Bands side={:right} axis={@chart.columns} across={height}/></g>
    <path class="exception-marks" d={@chart.exception_marks}/>
    <path class="oversight-marks" d={@chart.oversight_marks}/>
    if @chart.rows.letters.get(pair.left) is some(row)
        and @chart.columns.letters.get(pair.right) is some(column) {
      <rect class="crosshair" x="0" y={row.start} width={width} height={row.size}/>
      <rect class="crosshair" x={column.start} y="0" width={column.size} height={height}/>
    }
  </svg>
}

// A line and a label for each band. Each line is `across` long.
view Bands(side: Side, axis: Axis, across: Int) {
  live places = pipeline.places(side)

  for band in axis.bands {
    own = own_class(side, @places.of.get(band.name))
    (x1, y1) = point(side, band.extent.start, 0)
    (x2, y2) = point(side, band.extent.start, across)
    (x, y) = point(side, band.extent.middle(), -margin / 2)
    <line x1={x1} y1={y1} x2={x2} y2={y2}/>
    <text
      x={x}
      y={y}
      class.suspect={@suspects.has((side, band.name))}
      class.own={own is not none}
      data-tip={own}
    >
      {short_label(band.name)}
    </text>
  }
}

// The left letters run down the map, and the right ones from left to right.
fn point(side: Side, along: Int, across: Int) -> (Int, Int) {
  if side == :left { (across, along) } else { (along, across) }
}

fn own_class(side: Side, place: Place?) -> Text? {
  if place is some(:class(name)) { party_name(side, :class(name)) } else { none }
}

fn short_label(name: Str) -> Text { unicode.first_graphemes(label(name), 2) }

view Legend() {
  <figcaption class="legend">
    <span>"Left letters run down, and right ones across. Click a pair to hold it."</span>
    <span><i class="tight"></i>"Tighter"</span>
    <span><i class="loose"></i>"Looser"</span>
    <span><i class="exception"></i>"Exception"</span>
    <span><i class="flag"></i>"Oversight to review"</span>
    if not pipeline.left_places.names().is_empty() or not pipeline.right_places.names().is_empty() {
      <span><u>"A"</u>"A class of mine"</span>
    }
  </figcaption>
}
