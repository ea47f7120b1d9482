// Ants who are out by themselves without knowing the way.
import shading { direction, exp, fract }
import /site/src/rules/units { AntId }
import ./body { Search, briskness, meander, tick_seconds }
import ./guiding
import ./nests { NestId }
import ./noticing
import ./resting
import ./route
import ./world { World }

const scout_speed: F32 = 20

// An open nest keeps this many ants at work for each nest that they might move to.
const scouts_per_shelter = 6

// Sends out a scout from each open nest that has too few ants at work.
pub fn send_scouts(edit world: World) {
  wanted = scouts_per_shelter * world.terrain.nests.count(nest => nest.has_roof)
  for from in NestId.all {
    if world.terrain.nest(from).has_roof { continue }
    at_work =
      world.bodies.count(one => one.home == from and one.task is not :resting | :straying(_))
    if at_work >= wanted { continue }
    id = world.bodies.find_where(one => one.is_resting_in(from)) else continue

    // Steps of the golden ratio fan the scouts out evenly, however many there are.
    veer = fract(F32(at_work) * 0.618 + world.dice.between(0, 0.12)) * 2.2 - 1.1
    world.bodies[id].lineage = none
    world.bodies[id].start(:scouting(Search { veer, since: world.now }))
  }
}

// A scout meanders, off to one side at first, but the faint scent of shelter draws her on.
pub fn step(edit world: World, id: AntId, search: Search) {
  proved require world.bodies[id].tumble is none

  edit one = world.bodies[id]
  if one.keep_pausing() { return one.turn_toward(one.way_to(one.goal)) }

  shelter = world.terrain.nearest_shelter(one.at)
  if shelter.covers(one.at) { return arrive(edit world, id, shelter.id) }

  seconds = F32(world.now - search.since) * tick_seconds
  turn = search.veer * exp(-seconds / 6) + meander(id, seconds * 0.7) * 1.3
  way = one.way_to(shelter.center).rotate(direction(turn))
  one.walk_around(
    world.terrain.pebbles,
    world.terrain.keep_inside(one.at + way * 12),
    scout_speed * briskness(id),
  )
  noticing.look_around(edit world, id, study_seconds: 0.25)
}

fn arrive(edit world: World, id: AntId, shelter: NestId) {
  home = world.bodies[id].home
  world.colony.find_way(id)
  if shelter == home or not world.colony.ants[id].knows_way {
    return resting.settle(edit world, id, shelter)
  }

  (path, course) =
    (route.remembered_path(world, id, shelter), route.course_of(world.terrain, home, shelter))
  world.bodies[id].lineage = world.tree.found(id, path, shelter, course, world.now)
  guiding.begin_or_settle(edit world, id, shelter)
}
