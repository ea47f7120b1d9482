// Following an ant on a phone. These look in the picture for the white ring that's drawn round her.
import shading { Vec2, direction, vec2 }
import test_tabs { BrowserTab, css, wait }
import ./tab { open_phone, play_for, redraw }

with test_tabs

const sand = css("canvas")

// The shade of the leaves makes it a little blue.
fn is_white(tab: BrowserTab, size: Vec2, point: Vec2) -> Bool {
  if point.min(size - 1).max(Vec2.zero()) != point { return false }
  color = tab.color_at(sand, F64(point.x), F64(point.y))
  color.r > 205 and color.b >= color.r - 8
}

// Any column that crosses the ring does so twice, which leaves two places for its middle.
fn find_ring(tab: BrowserTab, size: Vec2, radius: F32) -> Vec2? {
  columns = (size.x / radius / 1.5).to_int_clamped(1, 99)
  for k in List.filled_by(columns, k => k).sorted_by(k => (2 * k - columns).abs()) {
    x = (F32(k) + 0.5) * size.x / F32(columns)
    rows = List
      .filled_by(size.y.to_int_clamped(0, 999), y => F32(y))
      .filter(y => is_white(tab, size, vec2(x, y)))
    for top in rows {
      for bottom in rows.filter(y => radius < y - top <= 2 * radius + 1) {
        aside = max(radius * radius - (bottom - top).powi(2) / 4, 0).sqrt()
        for middle in [vec2(x - aside, (top + bottom) / 2), vec2(x + aside, (top + bottom) / 2)] {
          around = List.filled_by(16, n => middle + direction(F32(n) * 0.3927) * radius)
          if around.count(point => is_white(tab, size, point)) >= 10 { return middle }
        }
      }
    }
  }

  none
}

// `scale` is how many pixels a unit covers. All of her has to be clear of what lies on the sand.
fn is_in_plain_sight(tab: BrowserTab, scale: F32) -> Bool {
  redraw(tab)
  box = tab.bounding_box(sand)
  at = find_ring(tab, vec2(F32(box.width), F32(box.height)), 3.8 * scale) else return false
  (x, y, reach) = (box.x + F64(at.x), box.y + F64(at.y), F64(scale) * 2)
  her = test_tabs.BoundingBox {
    x: x - reach,
    y: y - reach,
    width: 2.0 * reach,
    height: 2.0 * reach,
  }

  not tab.bounding_boxes(css(".ant-card, .hint, .stage button")).any(cover => cover.overlaps(her))
}

// Watch closes in until the sand's shorter side shows 46 units.
fn watch(tab: BrowserTab) -> F32 {
  tab.click("Watch a lesson")
  box = tab.bounding_box(sand)
  F32(min(box.width, box.height)) / 46
}

test "Pimetette is in plain sight as she runs back, and when she's paused, however the phone is held" {
  set_time_limit(480s)
  tab = open_phone()
  (width, height) = each((390, 760), (390, 664), (740, 360))
  tab.resize(width, height)
  wait(100ms)
  scale = watch(tab)
  tab.set_frame_rate(10)
  play_for(tab, 21.1s)
  tab.set_frame_rate(60)
  wait(100ms)
  expect tab.texts(css(".ant-card h2, .doing, .timeline b"))
    == ["Pimetette", "Running back for a nestmate.", "3:51"]
  expect is_in_plain_sight(tab, scale)
  wait(1s)
  expect is_in_plain_sight(tab, scale)
}
