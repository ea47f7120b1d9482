// The sand, the moss around it, and the shade of the leaves overhead.
import shading { Rgb, Vec2, abs, noise, rgb, sin, smoothstep, srgb, vec2, white }
import ./paint { Lens, clouds, shadow_direction }

const pale_sand = srgb(0xf1e3c4)
const damp_sand = srgb(0xdfc79c)
const deep_moss = srgb(0x16281a)
const fresh_moss = srgb(0x6f8f35)

pub fn color_at(at: Vec2, half_size: Vec2, lens: Lens) -> Rgb {
  outside = distance_from_clearing(at, half_size)
  sand = sand_at(at, lens) * (1 - 0.45 * smoothstep(-7, 1, outside).powi(2))
  if outside < -6 { return sand }

  tufts = noise(at * 0.55) * 0.6 + lens.grain(at, 0.55) * 0.5 + 0.2
  sand.mix(moss_at(at, tufts, outside, lens), smoothstep(-1.2, 0.6, outside + (tufts - 0.5) * 10))
}

// The clearing is a ragged rectangle with round corners, a little larger than the ants' range.
fn distance_from_clearing(at: Vec2, half_size: Vec2) -> F32 {
  (at.abs() - half_size + 26).max(Vec2.zero()).length() - 35 + (clouds(at * 0.05) - 0.5) * 13
}

fn sand_at(at: Vec2, lens: Lens) -> Rgb {
  patches = clouds(at * 0.018)
  ripples = sin(at.dot(vec2(0.35, 0.62)) + patches * 26) * 0.03 * patches
  grains = lens.grain(at, 0.42) * 0.16 + lens.grain(at, 0.13) * 0.2
  specks = smoothstep(0.4, 0.47, lens.grain(at + 50, 0.3)) * 0.3
  pale_sand.mix(damp_sand, smoothstep(0.3, 0.85, patches)) * (1 + ripples + grains - specks)
}

// A cushion is lit on the side that rises toward the sun.
fn moss_at(at: Vec2, tufts: F32, outside: F32, lens: Lens) -> Rgb {
  cushion = clouds(at * 0.11)
  sunward = clouds((at + shadow_direction) * 0.11) - cushion
  light = cushion * 0.5 + sunward * 2 + tufts * 0.6 + lens.grain(at, 0.2) * 0.4 - 0.15
  deep_moss.mix(fresh_moss, abs(light).powi(2) * (0.25 + 0.75 * smoothstep(30, 0, outside)))
}

// What the light is multiplied by, over the whole scene.
pub fn shade_at(at: Vec2, lens: Lens) -> Rgb {
  sway = vec2(sin(lens.time * 0.5 + at.y * 0.02), sin(lens.time * 0.37 + at.x * 0.02)) * 1.6
  leaves = noise(at * 0.012 + 3) * 0.55 + clouds((at + sway) * 0.075) * 0.45
  white.mix(rgb(0.8, 0.82, 0.88), smoothstep(0.5, 0.64, leaves))
}
