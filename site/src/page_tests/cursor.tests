// The keyboard's cursor, which does with keys all that a pointer does.
import shading { Vec2, vec2 }
import test_tabs { BrowserTab, css, wait }
import /site/src/sim/places { clover, far_corner, old_oak, thyme }
import /site/src/viewer/session { opening_world }
import /site/src/viewer/story { ant_named, name_of }
import ./readings { hint }
import ./tab { Viewport, is_sand, loneliest, open_wide, play_for, redraw, sand }

with test_tabs

// The middle of the cursor, in pixels from the middle of the canvas.
fn cursor_offset(tab: BrowserTab) -> Vec2 {
  (cursor, canvas) = (tab.bounding_box(css(".cursor")), tab.bounding_box(sand))
  vec2(
    F32(cursor.x + cursor.width / 2.0 - canvas.x - canvas.width / 2.0),
    F32(cursor.y + cursor.height / 2.0 - canvas.y - canvas.height / 2.0),
  )
}

fn hold(tab: BrowserTab, key: Str, time: Duration) {
  tab.key_down(key)
  wait(time)
  tab.key_up(key)
}

// Takes the cursor to within half a unit of a place, as someone who's watching it would. The view
// has to show all of the sand.
fn aim_at(tab: BrowserTab, place: Vec2) {
  canvas = tab.bounding_box(sand)
  scale = F32(min(canvas.width / 364.0, canvas.height / 220.0))
  tab.press("l")
  for _ in 0..100 {
    gap = place * scale - cursor_offset(tab)
    (pixels, key) = if gap.x.abs() > gap.y.abs() {
      (gap.x.abs(), if gap.x < 0 { "j" } else { "l" })
    } else {
      (gap.y.abs(), if gap.y < 0 { "i" } else { "k" })
    }

    if pixels < scale * 0.3 { return }
    milliseconds = if pixels > 80 { 400 + pixels * 4000 / F32(canvas.width) } else { 300 }
    if pixels < 6 {
      tab.press(key)
    } else {
      hold(tab, key, Duration.from_ms(milliseconds.to_int_clamped(0, 9000)))
    }
  }

  panic("the cursor never got there")
}

// A key that's held takes seconds, so the frames are slowed down.
fn open_for_keys() -> BrowserTab {
  tab = open_wide()
  tab.set_frame_rate(10)
  wait(200ms)
  tab
}

test "the cursor shows once its keys are used, crosses the window in five seconds, and stays in it" {
  set_time_limit(180s)
  tab = open_for_keys()
  for key in ["+", "left", "0", "w", "escape"] { tab.press(key) }
  expect not tab.is_visible(css(".cursor"))
  tab.press("j")
  expect -2 <= cursor_offset(tab).x < 0 and cursor_offset(tab).y.abs() < 0.1

  hold(tab, "j", 4s)
  expect cursor_offset(tab).x == -542
  tab.key_down("l")
  wait(4.5s)
  tab.key_repeat("l")
  expect 380 < cursor_offset(tab).x < 480
  wait(600ms)
  expect cursor_offset(tab).x == 542

  tab.key_up("l")
  tab.resize(390, 760)
  wait(200ms)
  expect cursor_offset(tab).x == 187
}

test "the hint is for the cursor or the pointer, whichever was used last" {
  set_time_limit(180s)
  tab = open_for_keys()
  aim_at(tab, thyme)
  expect hint(tab) == "Tap to lift this roof."
  Viewport.of(tab).point_at(old_oak)
  expect hint(tab) == "Tap to put the roof back."
  tab.press("k")
  expect hint(tab) == "Tap to lift this roof."
}

test "the notebook lists the cursor's keys, and one that's let go in there stops the cursor" {
  set_time_limit(180s)
  tab = open_for_keys()
  tab.focus("Notebook")
  tab.key_down("l")
  tab.press("enter")
  tab.key_up("l")
  for way in ["up", "left", "down", "right"] { expect tab.is_visible("Move the cursor {way}") }
  expect tab.is_visible("Tap at the cursor") and tab.is_visible("Drag from the cursor, or let go")
  expect not tab.is_visible(css(".cursor"))

  tab.press("escape")
  stood = cursor_offset(tab)
  wait(1s)
  expect cursor_offset(tab) == stood and stood.length() < 5
}

test "T lifts just the roof that the cursor is on, but not the last, and doesn't repeat" {
  set_time_limit(180s)
  tab = open_for_keys()
  aim_at(tab, thyme)
  tab.key_down("t")
  tab.key_repeat("t")
  tab.key_up("t")
  expect hint(tab) == "Tap to put the roof back."

  aim_at(tab, clover)
  tab.press("t")
  expect tab.is_visible("That's the last roof. The ants need somewhere to go.")
  expect hint(tab) == "Tap to lift this roof."
  aim_at(tab, old_oak)
  expect hint(tab) == "Tap to put the roof back."
}

test "T opens the card of the ant or the bud that the cursor is on, even from a slider" {
  set_time_limit(180s)
  (tab, world) = (open_for_keys(), opening_world())
  tab.focus(css("#quorum"))
  aim_at(tab, world.bodies[ant_named("Fenilia")].at)
  tab.press("t")
  expect tab.texts(css(".ant-card h2")) == ["Fenilia"]

  family = world.tree.families[0]
  branch = family.branches[1..].first_where(
    branch => not world.bodies.any(one => one.is_near(branch.bud, 6))
  ) else panic("some bud is clear of the ants")
  aim_at(tab, branch.bud)
  tab.press("t")
  teacher = family.branches[branch.teacher else panic("she was taught")].ant
  expect tab.texts(css(".ant-card h2")) == [name_of(branch.ant)]
  expect tab.has_text(css(".kin"), "Learned from {name_of(teacher)},")

  stood = cursor_offset(tab)
  tab.press("left")
  expect tab.texts(css(".sliders b")) == ["7 helpers", "5 s"] and cursor_offset(tab) == stood
}

test "D drags a pebble to the corner, where it stays when the cursor moves on" {
  set_time_limit(720s)
  (tab, world) = (open_for_keys(), opening_world())
  pebble = world.terrain.pebbles.nearest(vec2(-68, -31))
  aim_at(tab, pebble.at)
  tab.press("d")
  expect tab.is_visible(css(".cursor.dragging"))
  aim_at(tab, far_corner)
  tab.press("d")
  expect hint(tab).starts_with("Nudge this pebble") and not tab.is_visible(css(".cursor.dragging"))

  aim_at(tab, pebble.at)
  expect hint(tab).starts_with("Brush across a pair")
  tab.set_frame_rate(60)
  wait(100ms)
  redraw(tab)
  seen = Viewport.of(tab)
  expect not is_sand(seen.color_at(far_corner))
}

test "D brushes from bare sand across a carrier, whose passenger is dropped and lost" {
  set_time_limit(180s)
  (tab, world) = (open_for_keys(), opening_world())
  passenger = loneliest(world, id => world.colony.ants[id].tie is :carried(_))
  at = world.bodies[passenger].at
  aim_at(tab, at)
  tab.press("t")
  expect tab.has_text(css(".doing"), "Being carried by")

  aim_at(tab, at - vec2(0, 6))
  tab.press("d")
  expect hint(tab).starts_with("A leader waits") and tab.has_text(css(".doing"), "Being carried by")
  aim_at(tab, at + vec2(0, 6))
  tab.press("d")
  play_for(tab, 2s)
  expect tab.texts(css(".ant-card h2, .doing")) == [name_of(passenger), "Lost."]
}
