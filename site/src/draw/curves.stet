// Tapering strokes of ink. The GPU bends a strip of triangles along each one.
import gpu
import graphics { RenderPass }
import shading { Rgba, Vec2, mix, saturate }
import ./paint { Lens }

pub const not_yet: F32 = 1e9

const joints = 14
const seconds_to_grow: F32 = 1.5

// A cubic curve, which leaves `start` at the velocity `leaving` and reaches `end` at `arriving`. It
// begins to grow at the time `born`, and to fade at the time `retired`.
pub data Curve {
  start: Vec2,
  leaving: Vec2,
  end: Vec2,
  arriving: Vec2,
  start_radius: F32,
  end_radius: F32,
  color: Rgba,
  born: F32 = -100,
  retired: F32 = not_yet,
}

// Adds curves that run smoothly through each point of a path.
pub fn add_path(
  edit all: List<Curve>,
  path: [Vec2],
  radius: F32,
  color: Rgba,
  retired: F32 = not_yet,
) {
  for k in 1..path.size {
    (start, end) = (path[k - 1], path[k])
    length = (end - start).length()
    leaving = (end - path[max(k - 2, 0)]).normalize_or_zero() * length
    arriving = (path[min(k + 1, path.size - 1)] - start).normalize_or_zero() * length
    all.push(Curve {
      start,
      leaving,
      end,
      arriving,
      start_radius: radius,
      end_radius: radius,
      color,
      retired,
    })
  }
}

pub fn Curve.widened(self, by: F32, color: Rgba) -> Curve {
  Curve { ..self, start_radius: @start_radius + by, end_radius: @end_radius + by, color }
}

pub fn growth(born: F32, lens: Lens) -> F32 { saturate((lens.time - born) / seconds_to_grow) }

pub fn strength(retired: F32, lens: Lens) -> F32 {
  mix(1, 0.2, saturate((lens.time - retired) / 12))
}

fn Curve.point(self, t: F32) -> Vec2 {
  @start.mix(@end, t * t * (3 - 2 * t)) + (@leaving * (1 - t) - @arriving * t) * (t * (1 - t))
}

// `across` is how far a pixel is from the middle of the stroke.
data Stripe { at: Vec2, across: F32, radius: F32 }

pub fn draw(edit pass: RenderPass, all: gpu.Buffer<Curve>, lens: Lens) {
  camera = pass.camera
  pass.draw(
    :triangle_strip,
    (joints + 1) * 2,
    all.size,
    :alpha,
    (corner, index) => {
      curve = all.items()[index]
      t = F32(corner / 2) / joints * growth(curve.born, lens)
      sideways = (curve.point(t + 0.01) - curve.point(t - 0.01)).normalize_or_zero().perpendicular()
      radius = mix(curve.start_radius, curve.end_radius, t) * lens.line_weight
      across = (radius + lens.pixel) * (F32(corner % 2) * 2 - 1)
      at = curve.point(t) + sideways * across
      (camera.project(at), Stripe { at, across, radius })
    },
    (_, stripe, index) => {
      curve = all.items()[index]

      // The ink lies on sand, so close up its edge is rough and grains show through it.
      grain = lens.grain(stripe.at, 0.16)
      covered = lens.coverage(stripe.across.abs() - stripe.radius + max(grain, 0) * 0.2)
        * (1 - max(grain, 0) * 0.7)
      curve.color.rgb().with_alpha(curve.color.a * strength(curve.retired, lens) * covered)
    },
  )
}
