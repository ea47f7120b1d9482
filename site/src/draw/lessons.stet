// What's drawn for the lessons that are under way.
import math { tau }
import shading { Quad, Rgb, Rgba, Vec2, fract, smoothstep, transparent, white }
import /site/src/rules/units { head_count }
import /site/src/sim/route
import /site/src/sim/world { World }
import ./curves { Curve }
import ./ink
import ./paint { Lens, distance_to_line, over }

// `impatience` runs from 0, while the two are in touch, to 1, when the leader gives up.
pub data Tandem { leader: Vec2, pupil: Vec2, color: Rgb, impatience: F32 }

// A pupil's thread runs through the landmarks that she has so far, and ends at her feet.
pub data Lessons { tandems: List<Tandem> = [], threads: List<Curve> = [] }

pub fn Lessons.of(world: World, between: F32) -> Lessons {
  var all = Lessons {}
  for id in 0..head_count {
    :leading(pupil, waited) = world.colony.ants[id].tie else continue
    family = world.tree.family_of(world.bodies[id].lineage) else continue
    tandem = Tandem {
      leader: world.bodies[id].place(between),
      pupil: world.bodies[pupil].place(between),
      color: ink.color_of(family.pigment),
      impatience: F32(waited) / F32(max(world.temperament.patience, 1)),
    }

    all.tandems.push(tandem)
    var path = route.remembered_path(world, pupil, family.to)
    path[path.size - 1] = tandem.pupil
    if path.size > 2 {
      curves.add_path(edit all.threads, path, 0.12, tandem.color.with_alpha(0.3))
    }
  }

  all
}

const ring_radius: F32 = 3.1

pub fn Tandem.quad(self) -> Quad { Quad.stroke(@pupil, @leader, ring_radius + 1) }

// A wash of the family's color joins the two. As they part it thins to a line of dots, and a ring
// around the leader shows the patience that she has left.
pub fn Tandem.color_at(self, at: Vec2, lens: Lens) -> Rgba {
  apart = smoothstep(5, 8, (@leader - @pupil).length())
  from_line = distance_to_line(at, @pupil, @leader)
  from_ends = min((at - @pupil).length(), (at - @leader).length())
  outside = from_line + (from_ends - from_line) * apart - 2.1
  wash = over(transparent, @color.mix(white, 0.22), lens.coverage(outside) * 0.62)
  dots =
    lens.coverage(from_line - 0.16) * smoothstep(0.55, 0.45, fract((at - @leader).length() * 0.7))

  offset = at - @leader
  is_left = fract(offset.x.atan2(-offset.y) / tau) > @impatience
  ring =
    lens.coverage((offset.length() - ring_radius).abs() - 0.22) * (if is_left { 1 } else { 0.2 })
  over(wash, @color, max(dots * apart, ring * max(apart, smoothstep(0.35, 0.45, @impatience))))
}
