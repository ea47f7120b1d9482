// The viewer's brush, which sweeps ants aside and separates pairs.
import shading { Vec2, direction }
import /site/src/rules/units { AntId, head_count }
import ./geometry { nearest_on_line }
import ./guiding
import ./pairs
import ./straying
import ./world { World }

pub const brush_radius: F32 = 5

// Returns false if it reached no ant.
pub fn sweep(edit world: World, from: Vec2, to: Vec2) -> ignorable Bool {
  claim result or identical(world, old world)

  // They're all chosen first, so that a pair who are parted aren't then swept as two lone ants.
  swept = List.filled_by(head_count, id => AntId(id)).filter(id => is_swept(world, id, from, to))
  for id in swept {
    at = world.bodies[id].at
    offset = at - nearest_on_line(at, from, to)
    way = (offset.normalize_or_zero() + (to - from).normalize_or_zero() * 0.6).normalize()
      else world.dice.heading()
    if world.colony.ants[id].tie is :alone {
      world.bodies[id].tumble = way * world.dice.between(12, 26)
    } else {
      throw(edit world, id, way)
    }
  }

  not swept.is_empty()
}

fn is_swept(world: World, id: AntId, from: Vec2, to: Vec2) -> Bool {
  one = world.bodies[id]
  match world.colony.ants[id].tie {
    :alone | :carried(_) => touches(world, one.at, from, to)
    :leading(_, _) | :carrying(_, _) => false
    :following(leader) => {
      goes_with_leader =
        pairs.is_beside(world, id, leader) and not world.terrain.is_under_roof(one.at)
      touches(world, one.at, from, to)
        or (goes_with_leader and touches(world, world.bodies[leader].at, from, to))
    }
  }
}

fn touches(world: World, at: Vec2, from: Vec2, to: Vec2) -> Bool {
  (at - nearest_on_line(at, from, to)).length() <= brush_radius
    and not world.terrain.is_under_roof(at)
}

// Parts the pair that this ant is in. Returns false if she's in none that's together.
pub fn separate(edit world: World, id: AntId, way: Vec2) -> ignorable Bool {
  thrown = pairs.nestmate_if_together(world, id) else return false
  throw(edit world, thrown, way)
  true
}

// Throws off a pupil or a passenger. Her guide keeps her feet.
fn throw(edit world: World, id: AntId, way: Vec2) {
  if world.colony.ants[id].tie is :carried(carrier) {
    world.colony.put_down(carrier)
    guiding.turn_back(edit world, carrier)
    straying.begin(edit world, id)
  }

  edit one = world.bodies[id]
  one.tumble = way.rotate(direction(world.dice.between(-0.4, 0.4))) * world.dice.between(52, 85)
  one.pause = 0
}
