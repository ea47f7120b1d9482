// Helpers for tests that open the page in a tab with a GPU.
import shading { Vec2, direction }
import test_tabs { BrowserTab, TestColor, css, open_blank_tab, wait }
import /site/src/rules/units { AntId, head_count }
import /site/src/sim/body { Body }
import /site/src/sim/world { World }
import /site/src/viewer/session { opening_world }
import /site/src/viewer/story { ant_named }

pub const sand = css("canvas")

// The page is paused before its first tick, so it shows just what `opening_world` holds.
pub fn open_paused(width: Int = 900, height: Int = 620, has_touch: Bool = false) -> BrowserTab {
  tab = open_blank_tab()
  if has_touch { tab.add_touch_screen() }
  tab.add_gpu()
  tab.resize(width, height)
  tab.set_gpu_drawing(false)
  tab.visit("/")
  tab.click("Pause")
  tab
}

pub fn open_wide() -> BrowserTab { open_paused(1100, 700) }

// A touch screen of 390 by 760, paused in the same way. Its sand is tall.
pub fn open_phone() -> BrowserTab { open_paused(390, 760, has_touch: true) }

// Drawing in software is slow, so it's only turned on for a frame or two before a look.
pub fn redraw(tab: BrowserTab) {
  tab.set_gpu_drawing(true)
  wait(35ms)
  tab.set_gpu_drawing(false)
}

pub fn play_for(tab: BrowserTab, time: Duration) {
  tab.click("Play")
  wait(time)
  tab.click("Pause")
}

// Where a place is on the canvas, if the view is centered on `center` and zoomed in by `zoom`.
pub data Viewport { tab: BrowserTab, middle: (F64, F64), scale: F64, center: Vec2 }

pub fn Viewport.of(tab: BrowserTab, center: Vec2 = Vec2.zero(), zoom: F64 = 1.0) -> Viewport {
  box = tab.bounding_box(sand)
  scale = min(box.width / 364.0, box.height / 220.0) * zoom
  Viewport { tab, middle: (box.width / 2.0, box.height / 2.0), scale, center }
}

fn Viewport.pixel(self, at: Vec2) -> (F64, F64) {
  (@middle.0 + F64(at.x - @center.x) * @scale, @middle.1 + F64(at.y - @center.y) * @scale)
}

pub fn Viewport.color_at(self, at: Vec2) -> TestColor {
  (x, y) = @pixel(at)
  @tab.color_at(sand, x, y)
}

pub fn Viewport.point_at(self, at: Vec2) {
  (x, y) = @pixel(at)
  @tab.point_at(sand, x, y)
}

pub fn Viewport.drag(self, from: Vec2, to: Vec2) {
  @point_at(from)
  @tab.pointer_down()
  @point_at(to)
  @tab.pointer_up()
}

pub fn Viewport.tap(self, at: Vec2) { @drag(at, at) }

// Taps her where she stands on the opening screen.
pub fn tap_ant(tab: BrowserTab, name: Str) {
  Viewport.of(tab).tap(opening_world().bodies[ant_named(name)].at)
}

pub fn brightness(color: TestColor) -> Int { color.r + color.g + color.b }

pub fn is_sand(color: TestColor) -> Bool { color.r > 190 and color.r > color.g > color.b + 10 }

pub fn is_mica(color: TestColor) -> Bool { color.g > color.r + 5 and color.b > 140 }

pub fn is_dark(color: TestColor) -> Bool { color.g < 125 and color.b < 110 }

// Whether no channel is more than `slack` from that of a color written as 0xrrggbb.
pub fn is_near(color: TestColor, hex: u32, slack: Int) -> Bool {
  wanted = [Int(hex >> 16), Int((hex >> 8) & 255), Int(hex & 255)]
  (color.r - wanted[0]).abs() <= slack
    and (color.g - wanted[1]).abs() <= slack
    and (color.b - wanted[2]).abs() <= slack
}

pub fn trunks_seen(seen: Viewport, world: World) -> Int {
  world.tree.families.count((_, family) => {
    founder = family.branches[0]
    color = seen.color_at(founder.bud - founder.heading * 2.5)

    // A gray pebble is fairly near some of the darker pigments, so the color must be vivid too.
    is_near(color, family.pigment.hex, 70)
      and max(color.r, max(color.g, color.b)) - min(color.r, min(color.g, color.b)) > 40
  })
}

// How far an ant is from the nearest pebble, nest or ant who isn't her partner.
pub fn elbow_room(world: World, id: AntId) -> F32 {
  at = world.bodies[id].at
  var least = (world.terrain.pebbles.nearest(at).at - at).length() - 2
  for nest in world.terrain.nests { least = min(least, (nest.center - at).length() - 34) }
  for other, one in world.bodies {
    if other != id and world.colony.ants[id].tie.partner() != AntId.of(other) {
      least = min(least, (one.at - at).length())
    }
  }

  least
}

pub fn loneliest(world: World, is_wanted: fn(AntId) -> Bool) -> AntId {
  List.filled_by(head_count, id => AntId(id)).filter(is_wanted).max_by(id => elbow_room(world, id))
    else panic("no ant is doing that")
}

// A leader who's in touch with her pupil, was taught herself, and is clear of the crowd.
pub fn lone_leader(world: World) -> AntId {
  loneliest(
    world,
    id => world.colony.ants[id].tie is :leading(_, 0) and world.bodies[id].lineage?.branch != 0,
  )
}

// Taps an ant in a paused tab, and zooms all the way in. The view then keeps her in its middle.
pub fn zoom_in_on(tab: BrowserTab, one: Body) -> Viewport {
  Viewport.of(tab).tap(one.at)
  for _ in 0..12 { tab.scroll_by(sand, 0.0, -400.0) }
  wait(3s)
  redraw(tab)
  Viewport.of(tab, center: one.was_at, zoom: 12.0)
}

// The colors at 24 places on a circle around the middle of the view, clockwise from the top.
pub fn Viewport.colors_around(self, radius: F32) -> List<TestColor> {
  List.filled_by(24, k => @color_at(@center + direction((F32(k) - 5.5) * 0.2618) * radius))
}
