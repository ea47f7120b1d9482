// The nests: a hollow inside a wall of sand grains, and the flake of mica that roofs it.
import math { tau }
import shading {
  Quad, Rgb, Rgba, gray, white, Vec2, direction, floor, fract, noise, random, rgb, sin, smoothstep,
  srgb, transparent, vec2,
}
import /site/src/sim/nests { Nest, nest_radius }
import ./paint { Lens, clouds, over, shadow_color, shadow_direction }

const earth = srgb(0xe2c9a2)
const dark_grain = srgb(0x8a6f55)
const pale_grain = srgb(0xf6eedd)
const mica = rgb(0.5, 0.86, 1)
const thick_mica = rgb(0.4, 0.74, 1)

pub fn floor_quad(nest: Nest) -> Quad { Quad.square(nest.center, nest_radius + 6) }

pub fn floor_at(nest: Nest, at: Vec2, lens: Lens) -> Rgba {
  offset = at - nest.center
  outside = offset.length() - nest_radius
  under_wall = smoothstep(-7, 1, (offset - shadow_direction * 2).length() - nest_radius)
  soil =
    earth * (1.05 - under_wall * 0.45 + lens.grain(at, 0.5) * 0.15 + lens.grain(at, 0.14) * 0.25)

  var color = over(transparent, soil, smoothstep(3, -0.5, outside + clouds(at * 0.3) * 2 - 1))
  if outside.abs() > 4 { return color }
  for ring in 0..3 { color = add_grain(color, offset, ring, lens) }
  color
}

// The wall is three rings of grains. Only the one at this pixel's angle can cover it.
fn add_grain(below: Rgba, offset: Vec2, ring: Int, lens: Lens) -> Rgba {
  count = 88 + F32(ring) * 9
  slot = floor((offset.y.atan2(offset.x) / tau + 0.5) * count)
  seed = slot.to_int_clamped(0, 200) * 3 +% ring *% 1000
  middle = direction(((slot + 0.5) / count - 0.5) * tau)
    * (nest_radius - 0.8 + F32(ring) * 1.1 + random(seed) * 0.9)
  radius = 0.42 + random(seed +% 1) * 0.4
  from_middle = offset - middle

  shadow = smoothstep(radius + 0.2, radius - 0.3, (from_middle - shadow_direction * 0.25).length())
  stone = dark_grain.mix(pale_grain, random(seed +% 2))
    * (0.85 - from_middle.dot(shadow_direction) / radius * 0.35)
  over(over(below, shadow_color, shadow * 0.5), stone, lens.coverage(from_middle.length() - radius))
}

// A roof that's lifted comes toward the viewer, so it grows, turns a little and leaves its shadow.
pub fn roof_quad(nest: Nest) -> Quad {
  Quad.square(nest.center, if nest.openness < 1 { nest_radius * 2.8 } else { 0 })
}

// The mica is clear, so it tints what's under it, and shades what's beside it.
pub fn roof_tint_at(nest: Nest, at: Vec2, lens: Lens) -> Rgb {
  on_flake = place_on_flake(nest, at)
  covered = lens.coverage(distance_from_flake(on_flake))
  shadow_at = place_on_flake(nest, at - shadow_direction * (1.6 + lift(nest) * 26))
  shadow = smoothstep(1.5, -0.5, distance_from_flake(shadow_at)) * 0.45
  tint = mica.mix(thick_mica, 0.5 + 0.5 * sin(floor(sheets(nest, on_flake)) * 2.1))
  white.mix(gray(1 - shadow).mix(tint, covered), presence(nest))
}

// Its edge catches the light, and so does each step from one of its sheets to the next.
pub fn roof_shine_at(nest: Nest, at: Vec2, lens: Lens) -> Rgba {
  on_flake = place_on_flake(nest, at)
  outside = distance_from_flake(on_flake)
  sheet = sheets(nest, on_flake)
  sheen = smoothstep(
    0.3,
    1,
    sin((at - nest.center).dot(shadow_direction) * 0.11 + floor(sheet) * 0.4 + 3.6),
  )
  shine = 0.03
    + smoothstep(-0.9, -0.3, outside) * 0.6
    + smoothstep(0.06, 0, fract(sheet)) * 0.14
    + sheen * 0.15
  rgb(0.75, 0.95, 1).with_alpha(shine * lens.coverage(outside) * presence(nest))
}

fn lift(nest: Nest) -> F32 { smoothstep(0, 1, nest.openness) }

fn presence(nest: Nest) -> F32 { smoothstep(1, 0.55, nest.openness) }

fn place_on_flake(nest: Nest, at: Vec2) -> Vec2 {
  turn = direction(nest.center.y + lift(nest) * 0.7) / (1 + lift(nest) * 0.5)
  (at - nest.center + vec2(8, 22) * lift(nest)).rotate(turn)
}

fn sheets(nest: Nest, on_flake: Vec2) -> F32 {
  noise(on_flake * vec2(0.02, 0.05) + nest.center) * 2.5 + on_flake.x * 0.07
}

// The flake has seven uneven sides.
fn distance_from_flake(at: Vec2) -> F32 {
  var farthest: F32 = -nest_radius
  for side in 0..7 {
    outward = direction(F32(side) * tau / 7 + sin(F32(side) * 5) * 0.16)
    farthest = max(farthest, at.dot(outward) - nest_radius - 3 - sin(F32(side) * 2.3))
  }

  farthest
}
