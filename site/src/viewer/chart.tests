fn series_for(seconds: Int) -> Series {
  samples = List.filled_by(seconds + 1, second => Sample {
    time: Size(second * 30),
    sheltered: min(second * 4, 2400),
    knowing: second,
  })

  Series { name: "{seconds}", samples }
}

test "a curve is drawn to the scale that its axes give" {
  plot = Chart.of([series_for(300), series_for(510)], :sheltered)
  expect plot.minutes.map(rule => rule.value) == [0, 1, 2, 3, 4, 5, 6, 7, 8, 9]
  expect plot.ants.map(rule => rule.value) == [0, 400, 800, 1200, 1600, 2000, 2400]
  expect plot.curves[0].points.first() == Point { x: left, y: bottom }
  expect plot.curves[0].points.last() == Point { x: plot.minutes[5].at, y: plot.ants[3].at }

  knowing = Chart.of([series_for(300)], :knowing)
  expect knowing.ants.map(rule => rule.value) == [0, 50, 100, 150, 200, 250, 300]
  expect knowing.curves[0].points.last() == Point { x: right, y: top }
}

test "curves of any length stay in the plot, and each has a mark" (seconds: [u16; 6]) {
  all = seconds.map(length => series_for(length % 9000))
  for measure in Measure.all {
    plot = Chart.of(all, measure)
    expect 2 <= plot.minutes.size <= 11 and 2 <= plot.ants.size <= 7
    for curve in plot.curves {
      expect curve.points.size <= 242 and not curve.marks.is_empty()
      expect curve.points.all(point => left <= point.x <= right and top <= point.y <= bottom)
    }
  }
}

test "six curves that coincide have six marks, and none hides another" {
  plot = Chart.of(List.filled(6, series_for(each(60, 377, 1205))), each(Measure.all))
  expect Set.of(plot.curves.map(curve => Text(curve.pen.mark))).size == 6
  marks = plot.curves.flat_map(curve => curve.marks)
  for one in marks {
    expect marks.count(other => (one.x - other.x).abs() + (one.y - other.y).abs() < 7.0) == 1
  }
}
