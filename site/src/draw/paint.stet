// What all the shaders share: the lens that they look through, the sun, and a few shapes.
import shading { Rgb, Rgba, Vec2, noise, rgb, rgba, saturate, smoothstep, vec2 }
import /site/src/sim/geometry { nearest_on_line }

// `pixel` is the width of one pixel in the world's units, and `time` is in seconds. Lines are
// drawn at `line_weight` times their width, which falls as the view closes in, so that they don't
// bury the ants.
pub data Lens { pixel: F32, time: F32, line_weight: F32 }

// How much of a pixel a shape covers, from the distance to its edge, which is negative inside.
pub fn Lens.coverage(self, distance: F32) -> F32 { saturate(0.5 - distance / @pixel) }

// Noise from -0.5 to 0.5, which fades out when its bumps are too small to see, and would shimmer.
pub fn Lens.grain(self, at: Vec2, size: F32) -> F32 {
  (noise(at.rotate(vec2(0.8, 0.6)) / size) - 0.5) * smoothstep(@pixel * 0.5, @pixel * 2, size)
}

// The sun is at the top left, so shadows fall this way.
pub const shadow_direction = vec2(0.6, 0.8)
pub const shadow_color = rgb(0.09, 0.05, 0.04)

// Lays a color over a premultiplied one.
pub fn over(below: Rgba, color: Rgb, alpha: F32) -> Rgba {
  below * (1 - alpha) + rgba(color.r, color.g, color.b, 1) * alpha
}

// Noise at two scales, from 0 to 1. The rotations hide its grid.
pub fn clouds(at: Vec2) -> F32 {
  noise(at.rotate(vec2(0.92, 0.39))) * 0.67 + noise(at.rotate(vec2(1.2, -2.1))) * 0.33
}

pub fn distance_to_line(at: Vec2, from: Vec2, to: Vec2) -> F32 {
  (at - nearest_on_line(at, from, to)).length()
}
