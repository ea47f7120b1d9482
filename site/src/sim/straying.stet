// Ants who are lost. They learn nothing as they wander, and settle in the first nest that they
// find.
import shading { direction, smoothstep }
import /site/src/rules/units { AntId, Tick }
import ./body { meander, tick_seconds }
import ./resting
import ./world { World }

const wandering_speed: F32 = 9

pub fn begin(edit world: World, id: AntId) {
  world.colony.forget_way(id)
  world.bodies[id].start(:straying(world.now))
}

// She goes in circles at first, and only slowly picks up the scent of a nest.
pub fn step(edit world: World, id: AntId, since: Tick) {
  edit one = world.bodies[id]
  nest = world.terrain.nests.min_by(nest => (nest.center - one.at).length_squared())
    else panic("there are three nests")
  if nest.covers(one.at) { return resting.settle(edit world, id, nest.id) }

  seconds = F32(world.now - since) * tick_seconds
  confusion = 2 + 12 * smoothstep(30, 10, seconds)
  way = one.way_to(nest.center).rotate(direction(meander(id, seconds * 0.6) * confusion))
  one.walk_around(
    world.terrain.pebbles,
    world.terrain.keep_inside(one.at + way * 8),
    wandering_speed,
  )
}
