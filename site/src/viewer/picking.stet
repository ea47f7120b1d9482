// Finds what's under the pointer.
import shading { Vec2 }
import /site/src/sim/nests { NestId }
import /site/src/sim/world { World }

pub type Target = sand | pebble(Size) | nest(NestId)

// `slack` is how far the pointer may miss a small thing, in the world's units.
pub fn target_at(world: World, at: Vec2, slack: F32) -> Target {
  if world.terrain.nest_at(at) is some(nest) { return :nest(nest) }

  // In a heap, the last pebble is the one that's drawn on top.
  pebble = world.terrain.pebbles.all.last_where(
    pebble => (pebble.at - at).length() < pebble.radius + slack
  )
  if pebble is some(found) { :pebble(found.id) } else { :sand }
}
