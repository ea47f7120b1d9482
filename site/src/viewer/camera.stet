// The part of the world that the window shows.
import shading { Camera2d, Vec2, exp, vec2 }
import extra/gestures { Motion }
import ./cover { Cover }

// The whole view has this much moss around the sand.
const margin: F32 = 12
pub const most_zoom: F32 = 12

// The view aims to have an ant who's followed this many pixels from whatever would hide her, so
// that the ground ahead of her shows too.
const elbow_room: F32 = 100

// `window` is in CSS pixels. At a zoom of 1, all of the terrain fits in it.
pub data Camera {
  half_size: Vec2,
  window: Vec2,
  center: Vec2 = Vec2.zero(),
  zoom: F32 = 1,
  cover: Cover = Cover {},
}

// How many CSS pixels one of the world's units covers.
pub fn Camera.scale(self) -> F32 {
  fit = @window / ((@half_size + margin) * 2)
  min(fit.x, fit.y) * @zoom
}

pub fn Camera.to_world(self, point: Vec2) -> Vec2 { @center + (point - @window / 2) / @scale() }

pub fn Camera.rectangle(self) -> Camera2d {
  Camera2d { top_left: @to_world(Vec2.zero()), size: @window / @scale() }
}

// What was under the gesture stays under it, until the view comes to an edge.
pub fn Camera.move_by(edit self, motion: Motion) {
  point = vec2(F32(motion.x), F32(motion.y))
  held = @to_world(point - vec2(F32(motion.dx), F32(motion.dy)))
  wanted = @zoom * F32(motion.scale)

  // Zooming all the way out shows everything, even if the view was past an edge.
  pixels_past = @overshoot() * (@scale() * min(wanted, 1))
  @zoom = wanted.clamp(1, most_zoom)
  @look_at(@center + held - @to_world(point), pixels_past / @scale())
}

// Moves a share of the way toward a place and a zoom, for a smooth approach.
pub fn Camera.glide(edit self, center: Vec2, zoom: F32, seconds: F32) {
  share = share_glided(seconds)
  overshoot = @overshoot() * (1 - share)
  @zoom *= (zoom / @zoom).pow(share)
  @look_at(@center.mix(center, share), overshoot)
}

// Glides back within the edges, if it's past one.
pub fn Camera.settle(edit self, seconds: F32) {
  @look_at(@center, @overshoot() * (1 - share_glided(seconds)))
}

fn share_glided(seconds: F32) -> F32 { 1 - exp(-seconds * 3.5) }

// Glides after an ant who has just gone from one place to another, in a world that runs `speed`
// times as fast as the clock. Her own running never takes her out of sight, since the view is
// pushed along with her, past its edges if need be. If she was hidden already, she soon slides into
// sight.
pub fn Camera.keep_up(edit self, from: Vec2, to: Vec2, zoom: F32, seconds: F32, speed: F32) {
  leeway = @way_into_sight(from).length() * exp(-seconds * 10)
  middle = @window / 2
  aim = @cover.nearest_clear(@window, middle, max(elbow_room, @least_room()))
  @glide(to - (aim - middle) / @scale(), zoom, seconds * speed)

  way = @way_into_sight(to)
  if way.length() > leeway { @center -= way * ((1 - leeway / way.length()) / @scale()) }
}

// She needs this many pixels for the ring that's drawn round her, and a few to spare.
fn Camera.least_room(self) -> F32 { 4 * @scale() + 12 }

// In CSS pixels. It's zero for an ant who's in plain sight.
fn Camera.way_into_sight(self, at: Vec2) -> Vec2 {
  point = @window / 2 + (at - @center) * @scale()
  @cover.nearest_clear(@window, point, @least_room()) - point
}

// The zoom at which the window's shorter side shows about fifteen ants' lengths.
pub fn Camera.close_up(self) -> F32 {
  (min(@window.x, @window.y) / 46 * @zoom / @scale()).clamp(1, most_zoom)
}

// How far the center can go each way before the view comes to an edge.
fn Camera.pan_limit(self) -> Vec2 {
  (@half_size + margin - @window / @scale() / 2).max(Vec2.zero())
}

// How far the view is past its edges, where it may have gone to show an ant.
fn Camera.overshoot(self) -> Vec2 { @center - @center.min(@pan_limit()).max(@pan_limit() * -1) }

// It goes no farther past an edge than `overshoot`.
fn Camera.look_at(edit self, center: Vec2, overshoot: Vec2) {
  @center = center.min(@pan_limit() + overshoot.max(Vec2.zero()))
    .max(overshoot.min(Vec2.zero()) - @pan_limit())
}

test "zooming keeps the place under the pointer, and zooming out shows everything again" {
  var camera = Camera { half_size: vec2(170, 98), window: vec2(728, 440) }
  expect camera.to_world(vec2(464, 180)) == vec2(50, -20)
  camera.move_by(Motion { x: 464.0, y: 180.0, scale: 4.0 })
  expect camera.scale() == 8 and camera.to_world(vec2(464, 180)) == vec2(50, -20)
  camera.move_by(Motion { x: 0.0, y: 0.0, dx: 900.0, scale: 0.0 })
  expect camera.rectangle() == Camera2d { top_left: vec2(-182, -110), size: vec2(364, 220) }
}
