// The pebbles.
import shading {
  Quad, Rgb, Rgba, Vec2, Vec3, direction, noise, random, saturate, smoothstep, sqrt, srgb,
  transparent, vec3,
}
import /site/src/sim/pebbles { Pebble }
import ./paint { Lens, over, shadow_color, shadow_direction }

const slate = srgb(0x66707c)
const jasper = srgb(0x9c7462)
const quartz = srgb(0xd9d6cf)
const sunward = vec3(-0.42, -0.56, 0.71)

pub fn quad(pebble: Pebble) -> Quad { Quad.square(pebble.at, pebble.radius * 2) }

pub fn color_at(pebble: Pebble, at: Vec2, lens: Lens) -> Rgba {
  offset = (at - pebble.at) / pebble.radius
  shadow = smoothstep(1.3, 0.75, roundness(pebble, offset - shadow_direction * 0.4))
  from_middle = roundness(pebble, offset)
  normal = Vec3.of(offset, sqrt(saturate(1 - from_middle.powi(2))) + 0.05).normalize_or_zero()
  light = saturate(normal.dot(sunward))
  stone = mineral(pebble, offset, lens) * (0.3 + light * 0.95) + light.powi(24) * 0.13

  below = over(transparent, shadow_color, shadow * 0.55)
  over(below, stone, lens.coverage((from_middle - 1) * pebble.radius))
}

// This is 0 in the middle and 1 on the outline, which is a lumpy oval.
fn roundness(pebble: Pebble, offset: Vec2) -> F32 {
  long_axis = direction(F32(pebble.id) * 2.4)
  lumps = noise(offset.normalize_or_zero() * 0.9 + F32(pebble.id) * 7)
  (offset - long_axis * (offset.dot(long_axis) * 0.24)).length() * (0.98 + lumps * 0.28)
}

fn mineral(pebble: Pebble, offset: Vec2, lens: Lens) -> Rgb {
  base = slate.mix(jasper, random(pebble.id).powi(2)).mix(quartz, random(pebble.id +% 500).powi(4))
  on_stone = offset * pebble.radius + F32(pebble.id) * 11
  vein = smoothstep(0.035, 0.01, (noise(on_stone * 0.22) - 0.5).abs())
  base.mix(quartz, vein * 0.3) * (1 + lens.grain(on_stone, 0.3) * 0.4)
}
