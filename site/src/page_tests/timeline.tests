// Going back on the page. viewer/history.tests has more of the rules, and is quicker.
import shading { Vec2, direction, vec2 }
import test_tabs { becomes_true, css, role, wait }
import /site/src/sim/census { Census }
import /site/src/sim/places { clover, old_oak, thyme }
import /site/src/viewer/session { opening_world }
import /site/src/viewer/story { name_of }
import ./readings { NotebookRow, counts, notebook_rows, timeline_label }
import ./tab { Viewport, is_mica, open_paused, redraw, trunks_seen }

with test_tabs

// This looks at a nest's wall, which no resting ant covers.
fn is_roof_drawn(seen: Viewport, nest: Vec2) -> Bool {
  List.filled_by(12, k => seen.color_at(nest + direction(F32(k) * 0.5) * 29)).any(is_mica)
}

test "the timeline's keys go through each stop, and show the ants, roofs and tree as they stood" {
  set_time_limit(240s)
  (tab, world) = (open_paused(), opening_world())
  (seen, noted) = (Viewport.of(tab), counts(tab))
  expect timeline_label(tab) == "Move 1, now at 3:30"
  tab.press_in("Timeline", "home")
  redraw(tab)
  expect counts(tab) == Census { waiting: 2400 } and trunks_seen(seen, world) == 0
  expect [old_oak, clover].map(nest => is_roof_drawn(seen, nest)) == [false, true]

  for stop in 0..14 {
    expect timeline_label(tab) == "Move 1, back at {stop / 4}:{(stop % 4 * 15).zero_pad(2)}"
    tab.press("right")
  }

  redraw(tab)
  expect timeline_label(tab) == "Move 1, now at 3:30" and counts(tab) == noted
  expect trunks_seen(seen, world) >= 7

  // The thumb keeps to the present as the move gains stops, and choosing the present pauses.
  tab.set_frame_rate(10)
  tab.click("12×")
  wait(1.5s)
  tab.press_in("Timeline", "end")
  expect tab.is_visible("Play") and tab.value("Timeline") == "16"
  tab.press("left")
  expect timeline_label(tab) == "Move 1, back at 3:45"
  tab.click("Notebook")
  expect tab.count(css(".notebook tbody tr")) == 1
}

test "a pointer scrubs the timeline, which pauses, and a followed ant's card goes back too" {
  set_time_limit(240s)
  (tab, world) = (open_paused(), opening_world())
  branch = world.tree.families[0].branches[1..].last_where(
    branch => not world.bodies.any(one => one.is_near(branch.bud, 6))
  ) else panic("some bud is clear of the ants")
  Viewport.of(tab).tap(branch.bud)
  told = tab.texts(css(".kin b, .kin p"))[..2]
  expect told[0] == "Madder family" and told[1].starts_with("Learned from")

  tab.click("Play")
  wait(100ms)
  width = tab.bounding_box("Timeline").width
  tab.point_at("Timeline", width - 8.0, 8.0)
  tab.pointer_down()
  expect tab.is_visible("Play")
  tab.point_at("Timeline", 2.0, 8.0)
  expect tab.texts(css(".ant-card h2, .doing, .landmarks, .kin"))
    == [name_of(branch.ant), "Waiting to be shown the way.", "Remembers 0 landmarks."]
  tab.point_at("Timeline", width - 2.0, 8.0)
  tab.pointer_up()
  expect tab.texts(css(".kin b, .kin p"))[..2] == told
}

test "a pointer that's still down when a stop is chosen changes nothing there" {
  set_time_limit(240s)
  tab = open_paused()
  seen = Viewport.of(tab)
  seen.point_at(vec2(-68, -31))
  tab.pointer_down()
  seen.point_at(vec2(-60, -31))
  tab.press_in("Timeline", "home")
  seen.point_at(old_oak)
  tab.pointer_up()
  expect timeline_label(tab) == "Move 1, back at 0:00"

  seen.drag(old_oak, vec2(-120, 10))
  expect timeline_label(tab) == "Move 1 try 2, now at 0:00"
}

test "a roof that's tapped at an earlier stop is drawn off, and then on, with no time passing" {
  set_time_limit(240s)
  tab = open_paused()
  seen = Viewport.of(tab)
  tab.type("Timeline", "8")
  for has_roof in [false, true] {
    seen.tap(thyme)
    redraw(tab)
    expect is_roof_drawn(seen, thyme) == has_roof
    expect tab.is_visible("Play") and timeline_label(tab) == "Move 1 try 2, now at 2:00"
  }
}

test "starting over disables the timeline until a roof comes off" {
  set_time_limit(240s)
  tab = open_paused()
  tab.press_in("Timeline", "left")
  tab.click("Notebook")
  tab.click("Start over on new sand")
  expect tab.is_disabled("Timeline") and timeline_label(tab) == "No move yet"
  tab.click("Gust")
  expect tab.is_enabled("Timeline") and timeline_label(tab) == "Move 1, now at 0:00"
}

test "Run again closes the notebook, and the try repeats the move, pauses and gives its time" {
  set_time_limit(480s)
  tab = open_paused()
  noted = counts(tab)
  tab.set_frame_rate(10)
  tab.click("12×")
  expect becomes_true(15s, () => counts(tab).sheltered == 2400)
  wait(200ms)
  expect tab.is_visible("Pause") and not tab.is_visible(css(".toast"))

  tab.click("Notebook")
  tab.click(role(:button, "Run again"))
  expect not tab.is_visible("Close") and counts(tab).waiting == 2400
  expect timeline_label(tab) == "Move 1 try 2, now at 0:00"
  tab.click("Play")
  expect becomes_true(33s, () => tab.is_visible("Move 1 try 2 took 6:17."))
  expect tab.is_visible("Play") and timeline_label(tab) == "Move 1 try 2, now at 6:17"

  tab.type("Timeline", "14")
  expect timeline_label(tab) == "Move 1 try 2, back at 3:30" and counts(tab) == noted
  [second, first] = notebook_rows(tab) else panic("there are two rows")
  expect (first.name, first.time) == ("1", "6:17")
  expect second == NotebookRow { ..first, name: "1 try 2" }
}
