// Life in a nest. Ants doze under a roof, and mill about in alarm without one.
import /site/src/rules/units { AntId }
import ./body { Body, ticks }
import ./dice { Dice }
import ./nests { Nest, NestId, nest_radius }
import ./world { World }

const room: F32 = nest_radius - 2

pub fn new_body(edit dice: Dice, nest: Nest) -> Body {
  at = nest.center + dice.within(room)
  Body {
    at,
    was_at: at,
    goal: at,
    facing: dice.heading(),
    home: nest.id,
    pause: ticks(dice.between(0, 9)),
  }
}

// An ant who has no partner makes this nest her home, and looks for a place in it.
pub fn settle(edit world: World, id: AntId, home: NestId) {
  world.colony.forget_way(id)
  edit one = world.bodies[id]
  one.start(:resting)
  (one.home, one.goal) = (home, world.terrain.nest(home).center + world.dice.within(room))
}

pub fn step(edit body: Body, edit dice: Dice, nest: Nest) {
  if body.keep_pausing() { return }
  if not body.is_near(body.goal, 1) {
    return body.walk(body.way_to(body.goal), if nest.has_roof { 5 } else { 9 })
  }

  nearby = body.at + dice.within(8)
  body.goal = if (nearby - nest.center).length() < room {
    nearby
  } else {
    body.at + body.way_to(nest.center) * 2
  }

  body.pause = ticks(dice.between(0, if nest.has_roof { 14 } else { 3 }))
}
