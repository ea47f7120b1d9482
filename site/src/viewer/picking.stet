// Finds what's under the pointer.
import shading { Vec2 }
import /site/src/rules/units { AntId, head_count }
import /site/src/sim/nests { NestId }
import /site/src/sim/world { World }

pub type Target = sand | pebble(Size) | nest(NestId)

// `slack` is how far the pointer may miss a small thing, in the world's units.
pub fn target_at(world: World, at: Vec2, slack: F32) -> Target {
  if world.terrain.nest_at(at) is some(nest) { return :nest(nest) }

  // In a heap, the last pebble is the one that's drawn on top.
  pebble = world.terrain.pebbles.all.last_where(
    pebble => (pebble.at - at).length() < pebble.radius + slack
  )
  if pebble is some(found) { :pebble(found.id) } else { :sand }
}

// The nearest ant who's up and about outside the nests. Failing that, a bud of the tree stands for
// its ant.
pub fn ant_at(world: World, at: Vec2, slack: F32) -> AntId? {
  if world.terrain.nest_at(at) is not none { return none }
  var nearest: AntId? = none, least = 2 + slack
  for id in 0..head_count {
    distance = (world.bodies[id].at - at).length()

    // A passenger is drawn on top of her carrier, so she's the one who's tapped.
    is_on_top =
      world.bodies[id].task is not :resting and world.colony.ants[id].tie is not :carrying(_)
    if is_on_top and distance < least { (nearest, least) = (id, distance) }
  }

  nearest else ant_of_bud_at(world, at, 1 + slack)
}

fn ant_of_bud_at(world: World, at: Vec2, reach: F32) -> AntId? {
  var nearest: AntId? = none, least = reach
  for _, family in world.tree.families {
    if family.retired is not none { continue }
    for branch in family.branches {
      distance = (branch.bud - at).length()
      if distance < least { (nearest, least) = (branch.ant, distance) }
    }
  }

  nearest
}

// The pupil who has the most of her lesson still to come, of those who are well out on the sand.
// If there's no such lesson, any ant who's up and about will do.
pub fn ant_worth_watching(world: World, except: AntId?) -> AntId? {
  about = List
    .filled_by(head_count, id => AntId(id))
    .filter(id => world.bodies[id].task is not :resting and some(id) != except)
  pupils = about.filter(
    id => world.colony.ants[id].tie is :following(_) and world.colony.ants[id].landmarks.size >= 2
  )
  pupils.min_by(id => world.colony.ants[id].landmarks.size) else about.first()
}
