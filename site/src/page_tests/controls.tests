// The sliders, and the keys that stand for buttons or move the view.
import shading { Vec2 }
import test_tabs { BrowserTab, css }
import /site/src/sim/body { ticks }
import /site/src/sim/census { Census }
import /site/src/sim/world { Temperament }
import /site/src/viewer/session { opening_world }
import ./tab { Viewport, open_paused, open_wide, sand }

with test_tabs

fn end_of_slider(tab: BrowserTab, slider: Str, end: Str) -> Int {
  tab.attribute(css(slider), end)?.to_int() else panic("a slider has two ends")
}

// The hint tells whether the middle of the view is over the old nest.
fn is_over_old_oak(tab: BrowserTab) -> Bool {
  Viewport.of(tab).point_at(Vec2.zero())
  tab.has_text(css(".hint"), "Tap to put the roof back.")
}

test "the move ends with the least patience and the most helpers that the sliders allow" {
  set_time_limit(180s)
  tab = open_paused()
  var world = opening_world()
  world.is_windy = false
  world.temperament = Temperament {
    quorum: Size(end_of_slider(tab, "#quorum", "max")),
    patience: ticks(F32(end_of_slider(tab, "#patience", "min"))),
  }

  world.skip_ahead(ticks(1200))
  expect Census.of(world) == Census { sheltered: 2400 }
}

test "the arrow keys pan the view after a button has zoomed it" {
  set_time_limit(180s)
  tab = open_paused()
  for _ in 0..2 { tab.click("Zoom in") }
  expect not is_over_old_oak(tab)
  for _ in 0..14 { tab.press("left") }
  expect is_over_old_oak(tab)
}

test "the keys move the view wherever the focus is, except that a slider keeps its arrows" {
  set_time_limit(180s)
  tab = open_paused()
  for button in ["Play", "1×", "4×", "12×", "Watch a lesson", "Gust", "Notebook", "Zoom in"] {
    tab.focus(button)
    for key in ["+", "+"] { tab.press(key) }
    expect tab.is_enabled("Zoom out") and not is_over_old_oak(tab)
    for _ in 0..14 { tab.press("left") }
    expect is_over_old_oak(tab)
    tab.press("0")
    expect tab.is_disabled("Zoom out")
  }

  for slider in ["#quorum", "#patience"] {
    tab.focus(css(slider))
    for key in ["+", "+"] { tab.press(key) }
    for _ in 0..14 { tab.press("left") }
    expect tab.is_enabled("Zoom out") and not is_over_old_oak(tab)
    tab.press("0")
  }

  expect tab.texts(css(".sliders b")) == ["0 helpers", "2 s"]
}

test "the keys work, and the page fits a phone" {
  set_time_limit(180s)
  tab = open_paused(390, 800)
  tab.press("w")
  expect tab.has_text(css(".ant-card"), "Remembers")
  tab.press("escape")
  expect not tab.is_visible(css(".ant-card"))
  tab.press("f")
  expect tab.attribute("4×", "aria-pressed") == "true" and tab.is_visible("Pause")
  expect not tab.overflows_horizontally(css("main")) and tab.bounding_box(sand).height > 560
}

test "F goes round the three speeds, and plays at each" {
  set_time_limit(180s)
  tab = open_wide()
  for speed in ["4×", "12×", "1×"] {
    tab.press("f")
    expect tab.texts(css("[aria-pressed='true']")) == [speed] and tab.is_visible("Pause")
    tab.press("p")
  }
}
