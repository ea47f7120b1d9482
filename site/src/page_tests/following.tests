// Following an ant on a phone. These look in the picture for the charcoal ring that's drawn round
// her.
import shading { Vec2, direction, vec2 }
import test_tabs { BrowserTab, css, wait }
import ./tab { open_phone, play_for, redraw, sand }

with test_tabs

// The ring is thin, so it may be half sand. Moss is greener, and ants are redder.
fn is_charcoal(tab: BrowserTab, size: Vec2, point: Vec2) -> Bool {
  if point.min(size - 1).max(Vec2.zero()) != point { return false }
  color = tab.color_at(sand, F64(point.x), F64(point.y))
  color.r < 150 and color.g <= color.r + 3 and (color.r - color.b).abs() < 35
}

// Ants and pebbles may hide a quarter of it, and `middle` may be a pixel or two out.
fn is_ring(tab: BrowserTab, size: Vec2, middle: Vec2, radius: F32) -> Bool {
  var gaps = 0
  for k in 0..16 {
    way = direction(F32(k * 7) * 0.3927)
    if not [0, -1, 1, -2, 2].any(
      off => is_charcoal(tab, size, middle + way * (radius + F32(off)))
    ) {
      gaps += 1
    }

    if gaps > 4 { return false }
  }

  true
}

// A column that crosses the ring does so twice, which leaves two places for its middle. Three of
// these cross it, since her partner may lie over one.
fn find_ring(tab: BrowserTab, size: Vec2, radius: F32) -> Vec2? {
  columns = (size.x / radius * 1.5).to_int_clamped(1, 99)
  for k in List.filled_by(columns, k => k).sorted_by(k => (2 * k - columns).abs()) {
    x = (F32(k) + 0.5) * size.x / F32(columns)
    rows = List
      .filled_by(size.y.to_int_clamped(0, 999), y => F32(y))
      .filter(y => is_charcoal(tab, size, vec2(x, y)))
    for top in rows {
      for bottom in rows.filter(y => radius < y - top <= 2 * radius + 1) {
        aside = max(radius * radius - (bottom - top).powi(2) / 4, 0).sqrt()
        for middle in [vec2(x - aside, (top + bottom) / 2), vec2(x + aside, (top + bottom) / 2)] {
          if is_ring(tab, size, middle, radius) { return middle }
        }
      }
    }
  }

  none
}

// `scale` is how many pixels a unit covers. All of her has to be clear of what lies on the sand.
fn is_in_plain_sight(tab: BrowserTab, scale: F32) -> Bool {
  redraw(tab)
  box = tab.bounding_box(sand)
  at = find_ring(tab, vec2(F32(box.width), F32(box.height)), 4.05 * scale) else return false
  (x, y, reach) = (box.x + F64(at.x), box.y + F64(at.y), F64(scale) * 2)
  her = test_tabs.BoundingBox {
    x: x - reach,
    y: y - reach,
    width: 2.0 * reach,
    height: 2.0 * reach,
  }

  not tab.bounding_boxes(css(".ant-card, .hint, .stage button")).any(cover => cover.overlaps(her))
}

// Watch closes in until the sand's shorter side shows 46 units.
fn watch(tab: BrowserTab) -> F32 {
  tab.click("Watch a lesson")
  box = tab.bounding_box(sand)
  F32(min(box.width, box.height)) / 46
}

// The view is zoomed right in on tall sand, which is 364 units high with its moss.
fn closest_scale(tab: BrowserTab) -> F32 {
  expect tab.is_disabled("Zoom in")
  F32(tab.bounding_box(sand).height) / 364 * 12
}

test "Pimetette is in plain sight as she runs back, and when she's paused, however the phone is held" {
  set_time_limit(480s)
  tab = open_phone()
  (width, height) = each((390, 760), (390, 664), (740, 360))
  tab.resize(width, height)
  wait(100ms)
  scale = watch(tab)
  tab.set_frame_rate(10)
  play_for(tab, 21.1s)
  tab.set_frame_rate(60)
  wait(100ms)
  expect tab.texts(css(".ant-card h2, .doing, .timeline b"))
    == ["Pimetette", "Running back for a nestmate.", "3:51"]
  expect is_in_plain_sight(tab, scale)
  wait(1s)
  expect is_in_plain_sight(tab, scale)
}

test "a pinch with one finger still zooms in, and the view goes on keeping up with her" {
  set_time_limit(240s)
  tab = open_phone()
  _ = watch(tab)
  wait(4s)
  tab.finger_down(sand, 150.0, 380.0)
  tab.finger_down(sand, 230.0, 380.0, finger: 2)
  tab.finger_move(sand, 330.0, 380.0, finger: 2)
  for finger in [1, 2] { tab.finger_up(finger) }
  tab.set_frame_rate(10)
  play_for(tab, 10s)
  tab.set_frame_rate(60)
  wait(100ms)

  // That would be 13.5 times the whole view, so it stops at 12.
  expect is_in_plain_sight(tab, closest_scale(tab))
}

test "in the smallest windows, a guide is in plain sight, and her card scrolls to its buttons" {
  set_time_limit(480s)
  tab = open_phone()
  _ = watch(tab)
  tab.set_frame_rate(10)
  play_for(tab, 21.1s)
  tab.set_frame_rate(60)
  for _ in 0..2 { tab.click("Zoom in") }
  for (width, height) in [(320, 480), (480, 320)] {
    tab.resize(width, height)
    wait(1s)
    expect is_in_plain_sight(tab, closest_scale(tab))
    tab.scroll_by(css(".ant-card"), 0.0, 1000.0)
    (card, button) = (tab.bounding_box(css(".ant-card")), tab.bounding_box("Carry instead"))
    expect card.y <= button.y and button.y + button.height <= card.y + card.height
  }
}
