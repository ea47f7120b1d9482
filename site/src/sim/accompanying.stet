// Pupils and passengers.
import shading { direction }
import /site/src/rules/units { AntId }
import ./body { briskness, meander, tick_seconds }
import ./footing { has_approached_none }
import ./guiding { touching_distance }
import ./noticing
import ./world { World }

const catching_up_speed: F32 = 14
const study_seconds: F32 = 1.1

// A pupil who's farther from her leader than this has lost her scent.
const scent_distance: F32 = 9

pub fn step(edit world: World, id: AntId) {
  proved require world.bodies[id].tumble is none

  match world.colony.ants[id].tie {
    :following(leader) => follow(edit world, id, leader)
    :carried(carrier) => ride(edit world, id, carrier)
    else => panic("an ant who loses her partner is given something else to do")
  }
}

// A passenger is curled over her carrier's back, upside down and facing the way that they came.
pub fn ride(edit world: World, id: AntId, carrier: AntId) {
  claim has_approached_none(world.bodies[id].footing)

  (at, facing) = (world.bodies[carrier].at, world.bodies[carrier].facing)
  (world.bodies[id].at, world.bodies[id].facing) = (at, facing * -1)
  world.bodies[id].footing.lose()
}

fn follow(edit world: World, id: AntId, leader: AntId) {
  proved require world.bodies[id].tumble is none

  // A pupil who's studying stands still until her pause has run out, and learns nothing else.
  spec was = old world.bodies[id]
  claim if was.pause > 0 {
    identical(world.bodies[id].at, was.at)
      and world.bodies[id].pause == was.pause - 1
      and identical(world.colony, old world.colony)
  }

  ahead = world.bodies[leader].at
  edit one = world.bodies[id]
  if one.keep_pausing() { return one.turn_toward(one.way_to(one.goal)) }

  if not one.is_near(ahead, scent_distance) {
    // She casts about in loops, with only a rough idea of where she lost touch.
    way = one.way_to(ahead).rotate(direction(meander(id, F32(world.now) * tick_seconds * 1.6) * 8))
    return one.walk(
      world.terrain.pebbles,
      one.way_to(world.terrain.keep_inside(one.at + way * 4)),
      catching_up_speed * 0.7,
    )
  }

  if one.is_near(ahead, touching_distance - 0.5) { return one.turn_toward(one.way_to(ahead)) }
  one.walk(world.terrain.pebbles, one.way_to(ahead), catching_up_speed)
  if one.is_near(ahead, touching_distance) {
    noticing.look_around(edit world, id, study_seconds / briskness(id))
  }
}
