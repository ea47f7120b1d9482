// The notebook's two charts.
import /site/src/viewer/chart { Chart, Measure, Pen, Series, bottom, left, right, top }
import ./state

pub view Charts() {
  // This changes only once in each of a move's seconds, so most frames draw nothing here.
  live series = chart.series_of(state.current.history.logbook)

  if @series.is_empty() { return }
  <div class="charts">
    for measure in Measure.all { <Figure series={@series} measure={measure}/> }
  </div>
}

view Figure(series: List<Series>, measure: Measure) {
  live plot = Chart.of(series, measure)

  <figure class="chart-of-{measure.name}">
    <svg
      viewBox="0 0 320 204"
      role="img"
      aria-label="{measure.title}, against the minutes since each move began"
    >
      for rule in @plot.minutes {
        <line x1={rule.at} x2={rule.at} y1={top} y2={bottom}/>
        <text class="minutes" x={rule.at} y={bottom + 15.0}>"{rule.value}"</text>
      }
      for rule in @plot.ants {
        <line x1={left} x2={right} y1={rule.at} y2={rule.at}/>
        <text class="ants" x={left - 5.0} y={rule.at + 4.0}>{rule.value.with_commas()}</text>
      }
      <text class="axis" x={(left + right) / 2.0} y="200">"Minutes since its move began"</text>
      <text class="axis" transform="translate(10 {(top + bottom) / 2.0}) rotate(-90)">
        {measure.title}
      </text>
      for curve in @plot.curves {
        <polyline
          points={curve.points
            .map(point => "{point.x.to_fixed(1)},{point.y.to_fixed(1)}")
            .join(" ")}
          stroke={curve.pen.color}
          stroke-dasharray={curve.pen.dashes}
        />
      }
      for curve in @plot.curves {
        for index, point in curve.marks key index {
          <Mark pen={curve.pen} x={point.x} y={point.y}/>
        }
      }
    </svg>
    <figcaption>
      for curve in @plot.curves {
        <span>
          <svg viewBox="0 0 40 12" aria-hidden="true">
            <polyline
              points="0,6 40,6"
              stroke={curve.pen.color}
              stroke-dasharray={curve.pen.dashes}
            />
            <Mark pen={curve.pen} x={20.0} y={6.0}/>
          </svg>
          {curve.name}
        </span>
      }
    </figcaption>
  </figure>
}

view Mark(pen: Pen, x: F64, y: F64) {
  <path d={pen.mark} fill={pen.color} transform="translate({x} {y})"/>
}
