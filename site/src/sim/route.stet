// How a guide walks her route from memory, one landmark after another.
import shading { Vec2 }
import /site/src/rules/units { AntId }
import ./body { briskness }
import ./course { Course, Detour }
import ./nests { NestId, nest_radius }
import ./noticing { place_of }
import ./terrain { Terrain }
import ./world { World }

// A guide's way from her home to the nest `to`. `next` is the landmark that she's making for. It's
// past one end of her list when she's making for a nest.
pub data Trip {
  to: NestId = :old_oak,
  next: Int = 0,
  is_outbound: Bool = false,
  detour: Detour = Detour {},
}

pub fn Trip.turn_back(edit self) {
  if @is_outbound {
    (@next, @is_outbound, @detour) = (@next - 1, false, Detour {})
  }
}

pub type Progress = on_the_way | arrived

pub fn follow(edit world: World, id: AntId, usual_speed: F32) -> Progress {
  speed = usual_speed * briskness(id)
  edit one = world.bodies[id]
  landmark = world.colony.ants[id].landmarks.get(one.trip.next) else {
    nest = world.terrain.nest(if one.trip.is_outbound { one.trip.to } else { one.home })
    if one.is_near(nest.center, nest_radius - 5) { return :arrived }
    one.walk_around(world.terrain.pebbles, nest.center, speed)
    return :on_the_way
  }

  stood = place_of(landmark.stood)
  shift = one.trip.detour.shift(course_of(world.terrain, one.home, one.trip.to), stood)
  place = world.terrain.keep_inside(stood + shift + lane(id, one.facing))
  one.walk_around(world.terrain.pebbles, place, speed)
  if one.is_near(place, 3.5) {
    one.trip.next += if one.trip.is_outbound { 1 } else { -1 }
  }

  :on_the_way
}

// Each ant keeps a little to her right, so that those coming and going don't walk through each
// other.
fn lane(id: AntId, facing: Vec2) -> Vec2 { facing.perpendicular() * (0.5 + F32(id % 5) * 0.3) }

pub fn course_of(terrain: Terrain, from: NestId, to: NestId) -> Course {
  Course.between(terrain.nest(from), terrain.nest(to))
}

// The places where an ant stood to look at her landmarks, with the rim of a nest at each end.
pub fn remembered_path(world: World, id: AntId, to: NestId) -> List<Vec2> {
  stops = world.colony.ants[id].landmarks.map(landmark => place_of(landmark.stood))
  (start, end) = (world.terrain.nest(world.bodies[id].home), world.terrain.nest(to))
  var path: List<Vec2> = [start.rim_toward(stops.first() else end.center)]
  path.extend(stops)
  path.push(end.rim_toward(stops.last() else start.center))
  path
}
