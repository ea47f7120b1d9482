// Life in a nest. Ants doze under a roof, and mill about in alarm without one.
import shading { random }
import /site/src/rules/units { AntId }
import ./body { Body, ticks }
import ./dice { Dice }
import ./nests { Nest, NestId, nest_radius }
import ./terrain { Terrain }
import ./world { World }

const room: F32 = nest_radius - 2

pub fn new_body(edit dice: Dice, nest: Nest) -> Body {
  at = nest.center + dice.within(room)
  Body {
    at,
    was_at: at,
    goal: at,
    facing: dice.heading(),
    home: nest.id,
    pause: ticks(dice.between(0, 9)),
  }
}

// An ant who has no partner makes this nest her home, and looks for a place in it.
pub fn settle(edit world: World, id: AntId, home: NestId) {
  world.colony.forget_way(id)
  edit one = world.bodies[id]
  one.start(:resting)
  (one.home, one.goal) = (home, world.terrain.nest(home).center + world.dice.within(room))
}

// Gives each resting ant her turn. Most of a tick's time goes here, and in a browser three short
// loops take about a sixth less of it than one long one.
pub fn step(edit bodies: [Body], edit dice: Dice, terrain: Terrain) {
  var awake = List<AntId>(), walkers = List<AntId>()
  for id, edit body in bodies {
    if body.task is not :resting { continue }
    body.was_at = body.at
    if not body.keep_tumbling(terrain) and not body.keep_pausing() { awake.push(AntId(id)) }
  }

  for id in awake {
    if bodies[id].is_near(bodies[id].goal, 1) {
      choose_goal(edit bodies[id], id, edit dice, terrain.nest(bodies[id].home))
    } else {
      walkers.push(id)
    }
  }

  for id in walkers {
    edit body = bodies[id]
    speed: F32 = if terrain.nest(body.home).has_roof { 6 } else { 10 }
    body.walk(terrain.pebbles, body.way_to(body.goal), speed)
  }
}

fn choose_goal(edit body: Body, id: AntId, edit dice: Dice, nest: Nest) {
  // Without a roof, the most restless ants spill over the wall.
  range = if nest.has_roof { room } else { room + 2 + random(id + 9000).powi(5) * 17 }
  body.goal = body.at + dice.within(9)
  if (body.goal - nest.center).length() < range {
    body.pause = ticks(dice.between(0, if nest.has_roof { 14 } else { 3 }))
  } else {
    body.goal = nest.center - body.way_to(nest.center) * (range - dice.between(1, 9))
  }
}
