// The part of the world that the window shows.
import shading { Camera2d, Vec2, exp, vec2 }
import extra/gestures { Motion }

// The whole view has this much moss around the sand.
const margin: F32 = 12
pub const most_zoom: F32 = 12

// `window` is in CSS pixels. At a zoom of 1, all of the terrain fits in it.
pub data Camera { half_size: Vec2, window: Vec2, center: Vec2 = Vec2.zero(), zoom: F32 = 1 }

// How many CSS pixels one of the world's units covers.
pub fn Camera.scale(self) -> F32 {
  fit = @window / ((@half_size + margin) * 2)
  min(fit.x, fit.y) * @zoom
}

pub fn Camera.to_world(self, point: Vec2) -> Vec2 { @center + (point - @window / 2) / @scale() }

pub fn Camera.rectangle(self) -> Camera2d {
  Camera2d { top_left: @to_world(Vec2.zero()), size: @window / @scale() }
}

// What was under the gesture stays under it, until the view comes to an edge.
pub fn Camera.follow(edit self, motion: Motion) {
  point = vec2(F32(motion.x), F32(motion.y))
  held = @to_world(point - vec2(F32(motion.dx), F32(motion.dy)))
  @zoom = (@zoom * F32(motion.scale)).clamp(1, most_zoom)
  @look_at(@center + held - @to_world(point))
}

// Moves a share of the way toward a place and a zoom, for a smooth approach.
pub fn Camera.glide(edit self, center: Vec2, zoom: F32, seconds: F32) {
  share = 1 - exp(-seconds * 3.5)
  @zoom *= (zoom / @zoom).pow(share)
  @look_at(@center.mix(center, share))
}

// The zoom at which the window's shorter side shows about fifteen ants' lengths.
pub fn Camera.close_up(self) -> F32 {
  (min(@window.x, @window.y) / 46 * @zoom / @scale()).clamp(1, most_zoom)
}

fn Camera.look_at(edit self, center: Vec2) {
  slack = (@half_size + margin - @window / @scale() / 2).max(Vec2.zero())
  @center = center.min(slack).max(slack * -1)
}

test "zooming keeps the place under the pointer, and zooming out shows everything again" {
  var camera = Camera { half_size: vec2(170, 98), window: vec2(728, 440) }
  expect camera.to_world(vec2(464, 180)) == vec2(50, -20)
  camera.follow(Motion { x: 464.0, y: 180.0, scale: 4.0 })
  expect camera.scale() == 8 and camera.to_world(vec2(464, 180)) == vec2(50, -20)
  camera.follow(Motion { x: 0.0, y: 0.0, dx: 900.0, scale: 0.0 })
  expect camera.rectangle() == Camera2d { top_left: vec2(-182, -110), size: vec2(364, 220) }
}
