// Lays out a chart of the notebook's rows, with a curve for each.
import /site/src/rules/units { head_count, ticks_per_second }
import ./logbook { Logbook, Sample }
import ./report

// The edges of the plot, in a picture whose units are about a pixel each on a phone.
pub const left = 50.0
pub const right = 308.0
pub const top = 8.0
pub const bottom = 168.0

// A curve has a mark about this often along its length.
const mark_spacing = 72.0

pub table Measure | title: Str {
  sheltered       | "Ants sheltered"
  knowing         | "Ants who know a way"
}

fn Measure.of(self, sample: Sample) -> Int {
  match self {
    :sheltered => sample.sheltered
    :knowing => sample.knowing
  }
}

// Each row has its own color, dashes and mark. `mark` is an SVG path around the origin.
pub table Pen | color: Literal | dashes: Literal | mark: Literal {
  circle      | "#f3e9d2"      | "none"          | "M-3.5 0a3.5 3.5 0 0 0 7 0a3.5 3.5 0 0 0-7 0z"
  square      | "#f2a65a"      | "7 4"           | "M-3.2-3.2h6.4v6.4h-6.4z"
  triangle    | "#6fd3f2"      | "2 3"           | "M0-4.5l4.3 7.5h-8.6z"
  diamond     | "#e3a6ee"      | "9 3 2 3"       | "M0-4.6l4.2 4.6l-4.2 4.6l-4.2-4.6z"
  cross       | "#b9e06a"      | "4 4"           | "M-1.3-4.4h2.6v3.1h3.1v2.6h-3.1v3.1h-2.6v-3.1h-3.1v-2.6h3.1z"
  hourglass   | "#ff8a8a"      | "13 5"          | "M-3.8-3.8h7.6l-7.6 7.6h7.6z"
}

pub data Series { name: Text, samples: List<Sample> }

// The oldest comes first, and pens go by that order. So a new row leaves the others their pens
// until the notebook is full. Then each row that's newer than the dropped one moves up a pen.
pub fn series_of(logbook: Logbook) -> List<Series> {
  logbook.rows.map(row => Series { name: report.name_of(row), samples: row.samples }).reversed()
}

pub data Point { x: F64, y: F64 }
pub data Curve { key name: Text, pen: Pen, points: List<Point>, marks: List<Point> }

// A line of the grid, which is `at` that far across or down the picture.
pub data Rule { key value: Int, at: F64 }

pub data Chart { minutes: List<Rule>, ants: List<Rule>, curves: List<Curve> }

pub fn Chart.of(all: [Series], measure: Measure) -> Chart {
  longest = all.filter_map(series => series.samples.last()?.time).max() else 0
  highest = match measure {
    :sheltered => head_count
    :knowing =>
      all.filter_map(series => series.samples.map(sample => sample.knowing).max()).max() else 0
  }

  across =
    Axis.reaching(longest.ceil_div(60 * ticks_per_second), most_steps: 10, from: left, to: right)
  up = Axis.reaching(highest, most_steps: 6, from: bottom, to: top)
  Chart {
    minutes: across.rules(),
    ants: up.rules(),
    curves: List.filled_by(all.size, index => {
      points = points_of(all[index].samples, measure, across, up)
      Curve {
        name: all[index].name,
        pen: Pen.all[index],
        marks: marks_along(points, phase: F64(index + 1) / F64(all.size + 1)),
        points,
      }
    }),
  }
}

// It runs from 0 to `end`, which are drawn at `from` and `to`.
data Axis { step: Int, end: Int, from: F64, to: F64 }

fn Axis.reaching(value: Int, most_steps: Int, from: F64, to: F64) -> Axis {
  var power = 1
  while 5 * power * most_steps < value { power *= 10 }
  step =
    [power, 2 * power, 4 * power].first_where(step => step * most_steps >= value) else (5 * power)
  Axis { step, end: max(value.ceil_div(step), 1) * step, from, to }
}

fn Axis.place(self, value: F64) -> F64 { @from + (@to - @from) * value / F64(@end) }

fn Axis.rules(self) -> List<Rule> {
  List.filled_by(@end / @step + 1, k => Rule { value: k * @step, at: @place(F64(k * @step)) })
}

// A long move has many samples to a pixel, so most are left out, but never the last.
fn points_of(samples: [Sample], measure: Measure, across: Axis, up: Axis) -> List<Point> {
  (stride, last) = (across.end.ceil_div(4), samples.size - 1)
  List.filled_by(last.ceil_div(stride) + 1, k => {
    sample = samples[min(k * stride, last)]
    Point {
      x: across.place(F64(sample.time) / (60 * ticks_per_second)),
      y: up.place(F64(measure.of(sample))),
    }
  })
}

// Each curve has its own `phase`, so the marks of those that coincide take turns. Even the shortest
// has one.
fn marks_along(points: [Point], phase: F64) -> List<Point> {
  var lengths: List<F64> = [0.0]
  for k in 1..points.size {
    (across, down) = (points[k].x - points[k - 1].x, points[k].y - points[k - 1].y)
    lengths.push(lengths[k - 1] + (across * across + down * down).sqrt())
  }

  var marks = List<Point>(), next = phase * min(mark_spacing, lengths[points.size - 1])
  for k, length in lengths {
    if length < next { continue }
    marks.push(points[k])
    next += mark_spacing
  }

  marks
}
