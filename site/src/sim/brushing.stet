// The viewer's brush, which sweeps ants aside and separates pairs.
import shading { Vec2, direction }
import /site/src/rules/units { AntId, head_count }
import ./geometry { nearest_on_line }
import ./guiding
import ./straying
import ./world { World }

pub const brush_radius: F32 = 5

pub fn sweep(edit world: World, from: Vec2, to: Vec2) {
  for id in 0..head_count {
    at = world.bodies[id].at
    offset = at - nearest_on_line(at, from, to)
    if offset.length() > brush_radius or world.terrain.is_under_roof(at) { continue }

    way = (offset.normalize_or_zero() + (to - from).normalize_or_zero() * 0.6).normalize()
      else world.dice.heading()
    if world.colony.ants[id].tie is :alone {
      world.bodies[id].tumble = way * world.dice.between(12, 26)
    } else {
      separate(edit world, id, way)
    }
  }
}

// Throws off the pupil or the passenger of the pair that this ant is in. The guide keeps her feet.
pub fn separate(edit world: World, id: AntId, way: Vec2) {
  match world.colony.ants[id].tie {
    :alone => {}
    :leading(partner, _) | :carrying(partner) => separate(edit world, partner, way)
    :following(_) => throw(edit world, id, way)
    :carried(carrier) => {
      world.colony.put_down(carrier)
      guiding.turn_back(edit world, carrier)
      straying.begin(edit world, id)
      throw(edit world, id, way)
    }
  }
}

fn throw(edit world: World, id: AntId, way: Vec2) {
  edit one = world.bodies[id]
  one.tumble = way.rotate(direction(world.dice.between(-0.4, 0.4))) * world.dice.between(52, 85)
  one.pause = 0
}
