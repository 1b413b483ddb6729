// Riders aboard along a trip, as counted and as repaired.
import ../rules/plot { Point, Scale, profile, stop_width }
import ../rules/queue { loads }
import ../rules/sheet { Flow, Sheet }
import ./labels { number }
import ./overview { Overview }

// `children` are drawn under the chart, in a grid that has a column for the axis and for each stop.
pub view LoadChart(sheet: Sheet, repaired: List<Flow>?, children: view()) {
  live stops = sheet.stops.size
  live shown = repaired else sheet.counted()
  live counted_line = profile(sheet.starting, sheet.counted())
  live repaired_line = repaired.map(flows => profile(sheet.starting, flows)) else []
  live scale = Scale.around(@counted_line + @repaired_line)

  <figure style.--stops={@stops}>
    <figcaption>
      <strong>"Passengers aboard"</strong>
      <span class="key counted">"As counted"</span>
      if repaired is not none { <span class="key repaired">"Balanced"</span> }
    </figcaption>
    <Overview sheet={sheet} flows={@shown}>
      <Lines scale={@scale} stops={@stops} counted={@counted_line} repaired={@repaired_line}/>
    </Overview>
    <div class="scroller" tabindex="0" role="group" aria-label="Stops">
      <div class="chart">
        <div class="axis" aria-hidden="true">
          for tick in @scale.ticks() {
            <span style.bottom="{@scale.percent(tick)}%">{number(tick)}</span>
          }
        </div>
        <div class="plot">
          <Lines scale={@scale} stops={@stops} counted={@counted_line} repaired={@repaired_line}/>
          <LoadLabels scale={@scale} sheet={sheet} flows={@shown}/>
          if @scale.low < 0 { <span class="below-note">"Below zero"</span> }
        </div>
        children()
      </div>
    </div>
  </figure>
}

// An SVG's y runs downward, so each load is drawn at its negative.
fn svg_points(points: [Point]) -> Text {
  points.map(point => "{point.x},{-point.riders}").join(" ")
}

view Lines(scale: Scale, stops: Int, counted: List<Point>, repaired: List<Point>) {
  live width = stops * stop_width

  <svg
    viewBox="0 {-scale.high} {@width} {scale.high - scale.low}"
    preserveAspectRatio="none"
    role="img"
    aria-label="Passengers aboard, stop by stop"
  >
    <rect class="below" width={@width} height={-scale.low}/>
    for tick in scale.ticks() {
      <line class="rule" class.zero={tick == 0} x2={@width} y1={-tick} y2={-tick}/>
    }
    if not repaired.is_empty() {
      <polygon class="area" points="0,0 {svg_points(repaired)} {@width},0"/>
      <polyline class="repaired" points={svg_points(repaired)}/>
    }
    <polyline class="counted" points={svg_points(counted)}/>
  </svg>
}

// The load as the bus leaves each stop.
view LoadLabels(scale: Scale, sheet: Sheet, flows: List<Flow>) {
  live counted = loads(sheet.starting, sheet.counted())

  for at, load in loads(sheet.starting, flows) key at {
    <span
      class="load"
      class.negative={load.leaving < 0}
      style.left="{100.0 * F64(at + 1) / F64(flows.size)}%"
      style.--own-line="{scale.percent(load.leaving)}%"
      style.--dashed-line="{scale.percent(@counted[at].leaving)}%"
    >
      {number(load.leaving)}
    </span>
  }
}
