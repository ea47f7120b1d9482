// Life in a nest. Ants doze under a roof, and mill about in alarm without one.
import shading { random }
import /site/src/rules/units { AntId }
import ./body { Body, ticks }
import ./dice { Dice }
import ./nests { Nest, NestId, nest_radius }
import ./world { World }

const room: F32 = nest_radius - 2

pub fn new_body(edit dice: Dice, nest: Nest) -> Body {
  at = nest.center + dice.within(room)
  Body {
    at,
    was_at: at,
    goal: at,
    facing: dice.heading(),
    home: nest.id,
    pause: ticks(dice.between(0, 9)),
  }
}

// An ant who has no partner makes this nest her home, and looks for a place in it.
pub fn settle(edit world: World, id: AntId, home: NestId) {
  world.colony.forget_way(id)
  edit one = world.bodies[id]
  one.start(:resting)
  (one.home, one.goal) = (home, world.terrain.nest(home).center + world.dice.within(room))
}

pub fn step(edit body: Body, id: AntId, edit dice: Dice, nest: Nest) {
  if body.keep_pausing() { return }
  if not body.is_near(body.goal, 1) {
    return body.walk(body.way_to(body.goal), if nest.has_roof { 6 } else { 10 })
  }

  // Without a roof, the most restless ants spill over the wall.
  range = if nest.has_roof { room } else { room + 2 + random(id + 9000).powi(5) * 17 }
  body.goal = body.at + dice.within(9)
  if (body.goal - nest.center).length() < range {
    body.pause = ticks(dice.between(0, if nest.has_roof { 14 } else { 3 }))
  } else {
    body.goal = nest.center - body.way_to(nest.center) * (range - dice.between(1, 9))
  }
}
