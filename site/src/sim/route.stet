// How a guide walks her route from memory, one landmark after another.
import shading { Vec2 }
import /site/src/rules/units { AntId }
import ./nests { NestId, nest_radius }
import ./noticing { place_of }
import ./world { World }

// A guide's way from her home to the nest `to`. `next` is the landmark that she's making for. It's
// past one end of her list when she's making for a nest.
pub data Trip { to: NestId = :old_oak, next: Int = 0, is_outbound: Bool = false }

pub fn Trip.turn_back(edit self) {
  if @is_outbound { (@next, @is_outbound) = (@next - 1, false) }
}

pub type Progress = on_the_way | arrived

pub fn follow(edit world: World, id: AntId, speed: F32) -> Progress {
  edit one = world.bodies[id]
  landmark = world.colony.ants[id].landmarks.get(one.trip.next) else {
    nest = world.terrain.nest(if one.trip.is_outbound { one.trip.to } else { one.home })
    if one.is_near(nest.center, nest_radius - 5) { return :arrived }
    one.walk_around(world.terrain.pebbles, nest.center, speed)
    return :on_the_way
  }

  place = place_of(landmark.stood) + lane(id, one.facing)
  one.walk_around(world.terrain.pebbles, place, speed)
  if one.is_near(place, 3.5) {
    one.trip.next += if one.trip.is_outbound { 1 } else { -1 }
  }

  :on_the_way
}

// Each ant keeps a little to her right, so that those coming and going don't walk through each
// other.
fn lane(id: AntId, facing: Vec2) -> Vec2 { facing.perpendicular() * (0.5 + F32(id % 5) * 0.3) }
