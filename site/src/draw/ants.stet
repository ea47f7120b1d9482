// The ants. Each is cut out of one quad, with x running from her tail to her head.
import shading {
  Quad, Rgb, Rgba, Vec2, fract, random, rgb, saturate, sin, smoothstep, srgb, transparent, vec2,
}
import /site/src/sim/world { World }
import ./paint { Lens, distance_to_line, over, shadow_color, shadow_direction }

const dark_ant = srgb(0x3a1c10)
const amber_ant = srgb(0x9a4d18)

// `tone` runs from 0 for a dark ant to 1 for an amber one.
pub data Figure { at: Vec2, facing: Vec2, stride: F32, tone: F32, size: F32 }

pub fn figures(world: World, between: F32) -> List<Figure> {
  var all = List<Figure>()
  for id, body in world.bodies {
    all.push(Figure {
      at: body.was_at.mix(body.at, between),
      facing: body.facing,
      stride: body.stride,
      tone: random(id),
      size: 0.9,
    })
  }

  all
}

pub fn Figure.quad(self) -> Quad {
  Quad {
    center: @at,
    across: @facing * (2.1 * @size),
    down: @facing.perpendicular() * (1.5 * @size),
  }
}

pub fn Figure.color_at(self, at: Vec2, lens: Lens) -> Rgba {
  unturn = vec2(@facing.x, -@facing.y)
  (on_ant, shadeward) = ((at - @at).rotate(unturn) / @size, shadow_direction.rotate(unturn))
  outside = distance_from_body(on_ant)
  toward_shade = distance_from_body(on_ant - shadeward * 0.2)

  // Where a step toward the sun leads out of her body, she faces the sun.
  sunlit = smoothstep(-0.15, 0.2, toward_shade - outside)
  gloss = smoothstep(0.1, 0.2, toward_shade - outside) * smoothstep(-0.06, -0.16, outside)
  shell = @shell_at(on_ant) * (0.55 + sunlit * 0.8) + rgb(0.3, 0.2, 0.12) * gloss

  // A leg may be thinner than a pixel, and is then faint.
  limb = lens.coverage(@distance_from_limbs(on_ant, lens.time) * @size - 0.04)
    * saturate(0.16 / lens.pixel + 0.25)
  shadow = over(transparent, shadow_color, smoothstep(0.25, -0.15, toward_shade) * 0.35)
  over(over(shadow, dark_ant, limb), shell, lens.coverage(outside * @size))
}

// Her waist is paler than her head and her banded tail.
fn Figure.shell_at(self, on_ant: Vec2) -> Rgb {
  waist = smoothstep(0.55, 0.2, (on_ant.x - 0.1).abs())
  bands = smoothstep(-0.4, -0.5, on_ant.x) * fract(on_ant.x * 4.5) * 0.2
  dark_ant.mix(amber_ant, saturate(@tone * 0.5 + waist * 0.45 + bands))
}

fn distance_from_body(on_ant: Vec2) -> F32 {
  head = ((on_ant - vec2(0.78, 0)) * vec2(0.85, 1)).length() - 0.27
  chest = distance_to_line(on_ant, vec2(0.05, 0), vec2(0.32, 0)) - 0.17
  waist = (on_ant - vec2(-0.2, 0)).length() - 0.11
  tail = ((on_ant - vec2(-0.8, 0)) * vec2(0.72, 1)).length() - 0.38
  min(min(head, chest), min(waist, tail))
}

// She walks on alternate tripods: the middle leg of one side, with the outer two of the other.
fn Figure.distance_from_limbs(self, on_ant: Vec2, time: F32) -> F32 {
  (side, mirrored) = (on_ant.y.sign(), vec2(on_ant.x, on_ant.y.abs()))
  feel = sin(time * 7 + @tone * 40 + side) * 0.16
  var nearest =
    distance_from_limb(mirrored, vec2(0.95, 0.1), vec2(1.12, 0.45), vec2(1.65, 0.36 + feel))
  var swing = sin(@stride * 3.2) * side * 0.3
  for leg in 0..3 {
    reach = 1 - F32(leg)
    knee = vec2(0.15 + reach * 0.4 + swing * 0.5, 0.52)
    foot = vec2(0.05 + reach * 0.92 + swing, 1.05 - reach.abs() * 0.17)
    nearest = min(nearest, distance_from_limb(mirrored, vec2(0.18 + reach * 0.12, 0), knee, foot))
    swing = -swing
  }

  nearest
}

fn distance_from_limb(at: Vec2, root: Vec2, joint: Vec2, tip: Vec2) -> F32 {
  min(distance_to_line(at, root, joint), distance_to_line(at, joint, tip))
}
