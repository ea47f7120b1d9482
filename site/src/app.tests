import shading { Vec2, vec2 }
import test_tabs { BrowserTab, TestColor, css, open_blank_tab, open_tab, wait }
import ./viewer/session { opening_world }

with test_tabs

// In a window of this size, one of the world's units is two pixels.
fn open_world() -> BrowserTab {
  tab = open_blank_tab()
  tab.add_gpu()
  tab.resize(728, 440)
  tab.visit("/")
  wait(50ms)
  tab
}

fn color_at(tab: BrowserTab, at: Vec2) -> TestColor {
  tab.color_at(css("canvas"), 364 + F64(at.x) * 2, 220 + F64(at.y) * 2)
}

fn is_sand(color: TestColor) -> Bool { color.r > 190 and color.r > color.g > color.b + 10 }

test "the sand, the moss, the pebbles and the roofs are drawn where they are" {
  set_time_limit(120s)
  tab = open_world()
  terrain = opening_world(is_tall: false).terrain
  moss = color_at(tab, vec2(180, 108))
  expect moss.g > moss.r and moss.r < 110
  for pebble in terrain.pebbles.all.filter(pebble => pebble.at.x < -135) {
    expect not is_sand(color_at(tab, pebble.at)) and is_sand(color_at(tab, pebble.at - vec2(5, 0)))
  }

  mica = color_at(tab, terrain.nest(:clover).center)
  expect mica.g > mica.r + 10 and mica.b > 140
}

test "a browser that has no GPU is told so" {
  tab = open_tab("/")
  expect tab.is_visible("This page needs WebGPU.")
}

// Many ants overlap in a nest, so this finds the share of a patch that's dark.
fn crowding(tab: BrowserTab, center: Vec2) -> Int {
  List
    .filled_by(10, k => color_at(tab, center + vec2(F32(k) * 3 - 15, 4)))
    .count(color => color.g < 125)
}

test "the colony is drawn crowded in its old nest, and not in a new one" {
  set_time_limit(120s)
  tab = open_world()
  expect crowding(tab, vec2(-128, 10)) >= 5 and crowding(tab, vec2(126, 50)) <= 2
}

fn is_near(color: TestColor, hex: u32, slack: Int) -> Bool {
  max(
    (color.r - Int(hex >> 16)).abs(),
    max((color.g - Int((hex >> 8) & 255)).abs(), (color.b - Int(hex & 255)).abs()),
  ) <= slack
}

// Families cross each other, and ants walk over them, so not every trunk can be seen.
test "the trunks of the tree are drawn in their families' colors" {
  set_time_limit(120s)
  tab = open_world()
  trunks_seen = opening_world(is_tall: false).tree.families.count((_, family) => {
    founder = family.branches[0]
    is_near(color_at(tab, founder.bud - founder.heading * 2.5), family.pigment.hex, 70)
  })

  expect trunks_seen >= 7
}

fn point_at(tab: BrowserTab, at: Vec2) {
  tab.point_at(css("canvas"), 364 + F64(at.x) * 2, 220 + F64(at.y) * 2)
}

test "a pebble is drawn where it's dragged to, and a roof that's clicked comes off" {
  set_time_limit(120s)
  tab = open_world()
  tab.set_gpu_drawing(false)
  pebble = opening_world(is_tall: false).terrain.pebbles.all
      .min_by(pebble => pebble.at.x + pebble.at.y)
    else panic("there are pebbles")
  point_at(tab, pebble.at)
  tab.pointer_down()
  point_at(tab, vec2(-160, 50))
  tab.pointer_up()
  point_at(tab, vec2(126, 50))
  tab.pointer_down()
  tab.pointer_up()
  wait(2s)
  tab.set_gpu_drawing(true)
  wait(50ms)

  expect is_sand(color_at(tab, pebble.at)) and not is_sand(color_at(tab, vec2(-160, 50)))
  expect is_sand(color_at(tab, vec2(140, 50)))
}
