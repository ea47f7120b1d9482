// The notebook's rows and charts, on the page.
import shading { vec2 }
import test_tabs { BrowserTab, css, wait }
import /site/src/sim/places { old_oak }
import /site/src/viewer/chart { Pen }
import /site/src/viewer/session { opening_world }
import ./readings { counts, headline, hint, no_roof_to_blow, timeline_label }
import ./tab { Viewport, open_paused, open_wide, redraw, trunks_seen }

with test_tabs

// Where a curve ends, as a reader would tell from the grid: in seconds, and in ants.
fn end_of_curve(tab: BrowserTab, chart: Str, nth: Int) -> (Int, Int) {
  figure = ".chart-of-{chart} > svg"
  points =
    tab.attribute(css("{figure} polyline:nth-of-type({nth})"), "points") else panic("it's drawn")
  (x, some(y)) = (points.cut_last(' ').1 else points).cut(',') else panic("a point has two parts")
  (minutes, ants) = (last_label(tab, "{figure} .minutes"), last_label(tab, "{figure} .ants"))
  (
    ((number(x) - 50.0) / 258.0 * minutes * 60.0).round().to_int_clamped(0, 9999),
    ((168.0 - number(y)) / 160.0 * ants).round().to_int_clamped(0, 9999),
  )
}

fn number(text: Str) -> F64 { text.replace(",", "").to_float() else panic("it's a number") }

fn last_label(tab: BrowserTab, labels: Str) -> F64 {
  number(tab.texts(css(labels)).last() else panic("an axis has labels"))
}

// The name of each curve in a chart's key, and the color and the outline of its mark.
fn chart_key(tab: BrowserTab) -> List<(Text, Text?, Text?)> {
  entries = ".chart-of-knowing figcaption span"
  names = tab.texts(css(entries))
  List.filled_by(names.size, k => {
    mark = css("{entries}:nth-of-type({k + 1}) path")
    (names[k], tab.attribute(mark, "fill"), tab.attribute(mark, "d"))
  })
}

fn run_newest_again(tab: BrowserTab) {
  tab.click(css(".notebook tr:first-child button"))
  tab.click("Notebook")
}

test "each row has its figures and a curve in each chart, until starting over wipes them" {
  set_time_limit(240s)
  tab = open_paused()
  tab.set_frame_rate(10)
  tab.type("Timeline", "8")
  tab.type(css("#quorum"), "2")
  tab.click("4×")
  wait(5.2s)
  tab.click("Pause")
  tab.click("Notebook")
  expect tab.texts(css(".notebook td:is(:nth-child(-n + 2), :nth-child(n + 5))")) == [
    "1 try 2", "2:20 so far", "2–8", "5 s", "No", "Run again",
    "1", "left at 3:30", "8", "5 s", "No", "Run again",
  ]
  expect tab.texts(css(".chart-of-knowing figcaption span")) == ["1", "1 try 2"]
  expect tab.texts(css(".charts .axis")) == [
    "Minutes since its move began",
    "Ants sheltered",
    "Minutes since its move began",
    "Ants who know a way",
  ]
  expect tab.is_visible("A ring round a pebble") and tab.is_visible("Black rings")
  expect tab.has_text(css(".notebook"), "within about 20 s of each other may be luck")

  // At 3:30, 60 ants are sheltered, and the 12 scouts have taught 188.
  expect end_of_curve(tab, "sheltered", 1) == (210, 60)
  expect end_of_curve(tab, "knowing", 1) == (210, 200)
  expect end_of_curve(tab, "knowing", 2).0 == 140

  tab.click("Start over on new sand")
  tab.click("Notebook")
  expect tab.is_visible("No roof has been lifted yet.") and tab.count(css(".charts")) == 0
}

test "after 20 minutes of a move, keys reach each stop, and six rows and their charts fit a phone" {
  set_time_limit(600s)
  tab = open_wide()
  tab.set_frame_rate(10)
  tab.type(css("#quorum"), "0")
  for _ in 0..5 {
    tab.click("Notebook")
    tab.click(css(".notebook tr:last-child button"))
  }

  tab.click("12×")
  wait(100.5s)
  tab.press_in("Timeline", "home")
  for seconds in [0] + List.filled_by(40, k => 615 + k * 15) {
    expect tab.texts(css(".timeline b")) == ["{seconds / 60}:{(seconds % 60).zero_pad(2)}"]
    tab.press("right")
  }

  expect tab.has_text(css(".timeline"), "Move 1 try 6, now at 20:0")
  tab.click("Notebook")
  for (width, height) in [(1100, 700), (390, 760), (740, 360), (320, 568), (872, 600)] {
    tab.resize(width, height)
    page = tab.bounding_box(css(".notebook"))
    (cells, labels) =
      (tab.bounding_boxes(css(".notebook td")), tab.bounding_boxes(css(".charts text")))
    expect cells.size == 6 * 8 and cells.all(cell => cell.height < 48.0)
    expect labels.all(label => label.height >= 10.0)
    for box in cells + labels + tab.bounding_boxes(css(".charts span, .notebook td button")) {
      expect box.x >= page.x and box.x + box.width <= page.x + page.width
    }

    expect not tab.overflows_horizontally(
      css(".notebook, .notebook td, .notebook div:has(> table)")
    )
  }
}

test "the notebook lists the moves, and starting over clears the sand" {
  set_time_limit(180s)
  (tab, world) = (open_paused(), opening_world())
  tab.click("Notebook")
  move = world.record.current
  expect tab.texts(css(".notebook td"))
    == ["1", "3:30 so far", "{move.taught}", "{move.carried}", "8", "5 s", "No", "Run again"]

  tab.click("Start over on new sand")
  redraw(tab)
  expect counts(tab).sheltered == 2400 and trunks_seen(Viewport.of(tab), world) == 0
  tab.click("Watch a lesson")
  expect tab.is_visible("Nobody is out just now. Lift a roof first.")
  tab.click("Gust")
  expect counts(tab).waiting == 2400 and not tab.is_visible(no_roof_to_blow)
}

test "the curves take their pens in order, so each changes its pen when the oldest row is dropped" {
  set_time_limit(180s)
  tab = open_wide()
  tab.click("Notebook")
  for _ in 0..5 { run_newest_again(tab) }
  full = chart_key(tab)
  expect full.map(entry => entry.0) == ["1", "1 try 2", "1 try 3", "1 try 4", "1 try 5", "1 try 6"]
  expect full[1] == ("1 try 2", "#f2a65a", Text(Pen.square.mark))

  run_newest_again(tab)
  shifted = chart_key(tab)
  expect shifted.map(entry => entry.0) == List.filled_by(6, k => "1 try {k + 2}")
  expect shifted[0] == ("1 try 2", "#f3e9d2", Text(Pen.circle.mark))
}

test "starting over keeps the sliders, but not the speed, the pause, the view or the card" {
  set_time_limit(180s)
  tab = open_wide()
  tab.type(css("#quorum"), "3")
  tab.type(css("#patience"), "9")
  for button in ["4×", "Pause", "Watch a lesson"] { tab.click(button) }
  wait(3s)
  expect tab.is_enabled("Zoom out") and tab.is_visible(css(".ant-card"))

  for button in ["Notebook", "Start over on new sand"] { tab.click(button) }
  expect tab.texts(css(".sliders b")) == ["3 helpers", "9 s"]
  expect tab.is_visible("Pause") and tab.texts(css("[aria-pressed='true']")) == ["1×"]
  expect tab.is_disabled("Zoom out") and not tab.is_visible(css(".ant-card"))
  expect headline(tab) == "Everyone is under a roof. Lift it, and they'll have to move."
}

test "a pointer that's still down after starting over drags on, on the new sand" {
  set_time_limit(180s)
  tab = open_wide()
  seen = Viewport.of(tab)
  seen.point_at(old_oak)
  tab.pointer_down()
  seen.point_at(old_oak + vec2(9, 0))
  for button in ["Notebook", "Start over on new sand"] { tab.press_in(button, "enter") }
  expect timeline_label(tab) == "No move yet" and hint(tab).starts_with("Brush across a pair")
  seen.point_at(old_oak)
  expect hint(tab).starts_with("A leader waits")
}
