// The ants. Each is cut out of one quad, with x running from her tail to her head.
import shading {
  Quad, Rgb, Rgba, Vec2, fract, random, rgb, saturate, sin, smoothstep, srgb, transparent, vec2,
}
import /site/src/sim/world { World }
import ./ink
import ./paint { Lens, distance_to_line, over, shadow_color, shadow_direction }

const dark_ant = srgb(0x2a130b)
const amber_ant = srgb(0xa8581c)
const pale_belly = srgb(0xc26f1e)

// `tone` runs from 0 for a dark ant to 1 for an amber one. An ant who has a place in the family
// tree has its color painted on her tail. `curl` is 1 for a passenger, whose legs are folded.
pub data Figure {
  at: Vec2,
  facing: Vec2,
  stride: F32,
  tone: F32,
  size: F32,
  paint: Rgba,
  curl: F32 = 0,
}

// Passengers come last, so that they're drawn on top.
pub fn figures(world: World, between: F32) -> List<Figure> {
  var walkers = List<Figure>(), passengers = List<Figure>()
  for id, body in world.bodies {
    figure = Figure {
      at: body.place(between),
      facing: body.facing,
      stride: body.stride,
      tone: random(id).powi(2) * (if body.task is :resting { 1 } else { 0.3 }),
      size: if body.task is :resting { 0.95 } else { 1.25 },
      paint: if world.tree.family_of(body.lineage) is some(family) {
        ink.color_of(family.pigment).opaque()
      } else {
        transparent
      },
    }

    if world.colony.ants[id].tie is :carried(_) {
      passengers.push(Figure { ..figure, at: figure.at - body.facing * 1.25, curl: 1 })
    } else {
      walkers.push(figure)
    }
  }

  walkers + passengers
}

pub fn Figure.quad(self) -> Quad {
  Quad {
    center: @at,
    across: @facing * (2.1 * @size),
    down: @facing.perpendicular() * (1.5 * @size),
  }
}

pub fn Figure.color_at(self, at: Vec2, lens: Lens) -> Rgba {
  unturn = vec2(@facing.x, -@facing.y)
  (on_ant, shadeward) = ((at - @at).rotate(unturn) / @size, shadow_direction.rotate(unturn))
  curled = on_ant * vec2(1 + @curl * 0.35, 1 - @curl * 0.15)
  outside = distance_from_body(curled)
  toward_shade = distance_from_body(curled - shadeward * 0.2)

  // Where a step toward the sun leads out of her body, she faces the sun.
  sunlit = smoothstep(-0.15, 0.2, toward_shade - outside)
  gloss = smoothstep(0.1, 0.2, toward_shade - outside) * smoothstep(-0.06, -0.16, outside)
  shell = @shell_at(curled) * (0.55 + sunlit * 0.8) + rgb(0.3, 0.2, 0.12) * gloss

  // A leg may be thinner than a pixel, and is then faint.
  limb = lens.coverage(@distance_from_limbs(on_ant * (1 + @curl * 0.7), lens.time) * @size - 0.04)
    * saturate(0.16 / lens.pixel + 0.25)

  // From far away she's drawn a little stout, since the bright sand would otherwise swallow her.
  shadow = over(transparent, shadow_color, smoothstep(0.25, -0.15, toward_shade) * 0.35)
  over(over(shadow, dark_ant, limb), shell, lens.coverage(outside * @size - lens.pixel * 0.25))
}

// Her waist is paler than her head and her banded tail.
fn Figure.shell_at(self, on_ant: Vec2) -> Rgb {
  waist = smoothstep(0.55, 0.2, (on_ant.x - 0.1).abs())
  bands = smoothstep(-0.4, -0.5, on_ant.x) * fract(on_ant.x * 4.5) * 0.2
  dark_ant
    .mix(amber_ant, saturate(@tone * 0.9 + waist * 0.4 + bands))
    .mix(pale_belly, @curl * (0.85 - bands * 2))
    .mix(@paint.rgb(), @paint.a * smoothstep(-0.35, -0.5, on_ant.x))
}

fn distance_from_body(on_ant: Vec2) -> F32 {
  head = ((on_ant - vec2(0.78, 0)) * vec2(0.85, 1)).length() - 0.27
  chest = distance_to_line(on_ant, vec2(0.05, 0), vec2(0.32, 0)) - 0.17
  waist = (on_ant - vec2(-0.2, 0)).length() - 0.11
  tail = ((on_ant - vec2(-0.8, 0)) * vec2(0.72, 1)).length() - 0.38
  min(min(head, chest), min(waist, tail))
}

// She walks on alternate tripods: the middle leg of one side, with the outer two of the other.
fn Figure.distance_from_limbs(self, on_ant: Vec2, time: F32) -> F32 {
  (side, mirrored) = (on_ant.y.sign(), vec2(on_ant.x, on_ant.y.abs()))
  feel = sin(time * 7 + @tone * 40 + side) * 0.16
  var nearest =
    distance_from_limb(mirrored, vec2(0.95, 0.1), vec2(1.12, 0.45), vec2(1.65, 0.36 + feel))
  var swing = sin(@stride * 3.2) * side * 0.3
  for leg in 0..3 {
    reach = 1 - F32(leg)
    knee = vec2(0.15 + reach * 0.4 + swing * 0.5, 0.52)
    foot = vec2(0.05 + reach * 0.92 + swing, 1.05 - reach.abs() * 0.17)
    nearest = min(nearest, distance_from_limb(mirrored, vec2(0.18 + reach * 0.12, 0), knee, foot))
    swing = -swing
  }

  nearest
}

fn distance_from_limb(at: Vec2, root: Vec2, joint: Vec2, tip: Vec2) -> F32 {
  min(distance_to_line(at, root, joint), distance_to_line(at, joint, tip))
}
