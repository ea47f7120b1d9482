// Finds what's under the pointer.
import shading { Vec2 }
import /site/src/rules/units { AntId, head_count }
import /site/src/sim/families { Lineage }
import /site/src/sim/nests { NestId }
import /site/src/sim/world { World }
import ./camera { Camera }

pub type Target = sand | pebble(Size) | nest(NestId)

// The pointer may miss a small thing by a few pixels. This is how far that is in the world's units.
fn slack_for(camera: Camera) -> F32 { 5 / camera.scale() }

// `point` is in CSS pixels, here and in `ant_at`.
pub fn target_at(world: World, camera: Camera, point: Vec2) -> Target {
  (at, slack) = (camera.to_world(point), slack_for(camera))
  if world.terrain.nest_at(at) is some(nest) { return :nest(nest) }

  // In a heap, the last pebble is the one that's drawn on top.
  pebble = world.terrain.pebbles.all.last_where(
    pebble => (pebble.at - at).length() < pebble.radius + slack
  )
  if pebble is some(found) { :pebble(found.id) } else { :sand }
}

// An ant has a bud for each way that she has learned. `bud` is the one that was tapped, if any.
pub data Subject { ant: AntId, bud: Lineage? = none }

// The nearest ant who's up and about outside the nests. Failing that, a bud of the tree stands for
// its ant.
pub fn ant_at(world: World, camera: Camera, point: Vec2) -> Subject? {
  (at, slack) = (camera.to_world(point), slack_for(camera))
  if world.terrain.nest_at(at) is not none { return none }
  var nearest: AntId? = none, least = 2 + slack
  for id in 0..head_count {
    distance = (world.bodies[id].at - at).length()

    // A passenger is drawn on top of her carrier, so she's the one who's tapped.
    is_on_top =
      world.bodies[id].task is not :resting and world.colony.ants[id].tie is not :carrying(_, _)
    if is_on_top and distance < least { (nearest, least) = (id, distance) }
  }

  if nearest is some(ant) { Subject { ant } } else { ant_of_bud_at(world, at, 1 + slack) }
}

// Where two buds share a spot, the later one is drawn on top.
fn ant_of_bud_at(world: World, at: Vec2, reach: F32) -> Subject? {
  var nearest: Subject? = none, least = reach
  for id, family in world.tree.families {
    if family.retired is not none { continue }
    for index, branch in family.branches {
      distance = (branch.bud - at).length()
      if distance > least { continue }
      nearest = Subject { ant: branch.ant, bud: Lineage { family: id, branch: index } }
      least = distance
    }
  }

  nearest
}

// Of the pupils who are early in their lessons, the one who's farthest from any other pupil. If
// there are none, any ant who's up and about will do, even `except` if she's the only one.
pub fn ant_worth_watching(world: World, except: AntId?) -> AntId? {
  // The page says that nobody is out when this is none.
  claim (result is none) == every id in 0..head_count { world.bodies[id].task is :resting }

  busy = world.busy_ants()
  others = busy.filter(id => some(id) != except)
  pupils = others.filter(id => world.colony.ants[id].tie is :following(_))
  early = pupils.filter(id => 1 <= world.colony.ants[id].landmarks.size <= 4)
  early.max_by(id => distance_from_others(world, id, pupils))
    else pupils.first()
    else others.first()
    else busy.first()
}

fn distance_from_others(world: World, id: AntId, others: [AntId]) -> F32 {
  var least = F32.infinity()
  for other in others {
    if other != id {
      least = min(least, (world.bodies[other].at - world.bodies[id].at).length())
    }
  }

  least
}
