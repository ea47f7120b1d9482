// Rings and lines that show what the ants are thinking, and what the viewer is doing.
import math { tau }
import shading { Quad, Rgb, Rgba, Vec2, fract, round, srgb, transparent, white }
import /site/src/rules/units { AntId }
import /site/src/sim/brushing { brush_radius }
import /site/src/sim/families { Lineage }
import /site/src/sim/noticing { place_of }
import /site/src/sim/route
import /site/src/sim/world { World }
import /site/src/viewer/following
import /site/src/viewer/session { Session }
import ./curves { Curve }
import ./ink
import ./paint { Lens, over }

const charcoal = srgb(0x3b322c)

pub data Ring { at: Vec2, radius: F32, color: Rgba, is_dashed: Bool = false }

pub data Marks { rings: List<Ring> = [], lines: List<Curve> = [] }

pub fn Marks.of(session: Session) -> Marks {
  var marks = Marks {}
  for id in session.world.busy_ants() { marks.add_thoughts(session.world, id, session.between) }

  if following.spotlit_place(session) is some(lineage) {
    marks.add_ancestry(session.world, lineage)
  }

  if session.followed?.ant is some(id) {
    marks.add_memory(session.world, id)
    at = session.world.bodies[id].place(session.between)
    marks.rings.push(Ring { at, radius: 3.8, color: white.opaque() })
    marks.rings.push(Ring { at, radius: 4.05, color: charcoal.opaque() })
  }

  for at in session.brushes() {
    marks.rings.push(Ring { at, radius: brush_radius, color: charcoal.opaque() })
  }

  marks
}

fn color_for(world: World, id: AntId) -> Rgb {
  if world.tree.family_of(world.lineage_shown(id)) is some(family) {
    ink.color_of(family.pigment)
  } else {
    charcoal
  }
}

// A pebble is ringed while it's studied. Dashes mean that an ant is lost, or that a pebble is.
fn Marks.add_thoughts(edit self, world: World, id: AntId, between: F32) {
  one = world.bodies[id]
  if one.task is :straying(_) {
    @rings.push(Ring {
      at: one.place(between),
      radius: 2.7,
      color: charcoal.with_alpha(0.6),
      is_dashed: true,
    })
  } else if one.pause > 0 and world.colony.ants[id].landmarks.last() is some(studied) {
    pebble = world.terrain.pebbles.all[studied.pebble]
    color = color_for(world, id).with_alpha(min(F32(one.pause) / 14, 0.8))
    @rings.push(Ring { at: pebble.at, radius: pebble.radius + 0.7, color })
    curves.add_path(edit @lines, [one.at, pebble.at], 0.09, color)
  } else if one.is_missing_a_pebble() {
    lay = place_of(world.colony.ants[id].landmarks[one.trip.next].lay)
    @rings.push(Ring {
      at: lay,
      radius: 2.8,
      color: color_for(world, id).opaque(),
      is_dashed: true,
    })
  }
}

// Each landmark that she has, with a line from where she stood to where it lay.
fn Marks.add_memory(edit self, world: World, id: AntId) {
  color = color_for(world, id).opaque()
  for landmark in world.colony.ants[id].landmarks {
    pebble = world.terrain.pebbles.all[landmark.pebble]
    is_gone = route.slip_of(landmark, world.terrain.pebbles) is none
    at = if is_gone { place_of(landmark.lay) } else { pebble.at }
    @rings.push(Ring { at, radius: pebble.radius + 1.2, color, is_dashed: is_gone })
    @rings.push(Ring { at: place_of(landmark.stood), radius: 0.3, color })
    curves.add_path(edit @lines, [place_of(landmark.stood), at], 0.12, color)
  }
}

// The limbs from the root of the tree to her own bud are outlined in white.
fn Marks.add_ancestry(edit self, world: World, lineage: Lineage) {
  family = world.tree.family_of(lineage) else return
  limbs = family.ancestry(lineage.branch).map(
    elder => ink.limb_of(family, family.branches[elder], ink.color_of(family.pigment).opaque())
  )
  for limb in limbs { @lines.push(limb.widened(0.65, white.opaque())) }
  for limb in limbs { @lines.push(limb.widened(0.2, limb.color)) }
  for limb in limbs {
    @rings.push(Ring { at: limb.end, radius: limb.end_radius + 0.4, color: charcoal.opaque() })
  }
}

pub fn Ring.quad(self, lens: Lens) -> Quad { Quad.square(@at, @radius + 0.3 + lens.pixel * 2) }

pub fn Ring.color_at(self, at: Vec2, lens: Lens) -> Rgba {
  offset = at - @at
  is_gap =
    @is_dashed and fract(offset.y.atan2(offset.x) / tau * round(@radius * 3) + lens.time) > 0.6
  if is_gap { return transparent }
  outside = (offset.length() - @radius).abs() - max(0.2 * lens.line_weight, lens.pixel * 0.7)
  over(transparent, @color.rgb(), @color.a * lens.coverage(outside))
}
