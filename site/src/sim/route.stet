// How a guide walks her route from memory, one landmark after another.
import shading { Vec2, direction }
import /site/src/rules/landmark { Landmark, sight }
import /site/src/rules/units { AntId, Tick }
import ./body { briskness, ticks }
import ./course { Course, Detour }
import ./nests { NestId, nest_radius }
import ./noticing { learns_only_by_looking, place_of }
import ./pebbles { Pebbles }
import ./straying
import ./terrain { Terrain }
import ./world { World }

const search_ticks = ticks(3.5)

// A guide's way from her home to the nest `to`. `next` is the landmark that she's making for. It's
// past one end of her list when she's making for a nest. `searched` is how long she has looked for
// a landmark that isn't there.
pub data Trip {
  to: NestId = :old_oak,
  next: Int = 0,
  is_outbound: Bool = false,
  detour: Detour = Detour {},
  searched: Tick = 0,
}

pub fn Trip.turn_back(edit self) {
  if @is_outbound { self = Trip { to: @to, next: @next - 1 } }
}

pub type Progress = on_the_way | arrived

// Whether a guide is well inside the nest that she's making for.
pub spec fn has_arrived(world: World, id: Int) -> Bool {
  one = world.bodies[id]
  nest = world.terrain.nest(if one.trip.is_outbound { one.trip.to } else { one.home })
  one.is_near(nest.center, nest_radius - 5)
}

pub fn follow(edit world: World, id: AntId, usual_speed: F32) -> Progress {
  proved require world.bodies[id].tumble is none
  claim if result is :arrived { has_arrived(old world, id) }

  // Whatever has become of her pebbles, she keeps her partner and her patience.
  claim world.colony.ants[id].tie == old world.colony.ants[id].tie

  speed = usual_speed * briskness(id)
  edit one = world.bodies[id]
  landmark = world.colony.ants[id].landmarks.get(one.trip.next) else {
    nest = world.terrain.nest(if one.trip.is_outbound { one.trip.to } else { one.home })
    if one.is_near(nest.center, nest_radius - 5) { return :arrived }
    one.walk_around(world.terrain.pebbles, nest.center, speed)
    return :on_the_way
  }

  // She steers by the pebble and not by the ground, so her route bends if it's been nudged.
  slip = slip_of(landmark, world.terrain.pebbles)
  stood = place_of(landmark.stood) + (slip else Vec2.zero())
  shift = one.trip.detour.shift(course_of(world.terrain, one.home, one.trip.to), stood)
  place = world.terrain.keep_inside(stood + shift + lane(id, one.facing))
  if one.trip.searched == 0 and not one.is_near(place, 3.5) {
    one.walk_around(world.terrain.pebbles, place, speed)
  } else if slip is some(moved) {
    pass_landmark(edit world, id, landmark, has_moved: moved.length() > 1)
  } else {
    search(edit world, id, place, speed)
  }

  :on_the_way
}

// How far a pebble is from where it's remembered, or none if that's too far to recognize it.
pub fn slip_of(landmark: Landmark, pebbles: Pebbles) -> Vec2? {
  slip = pebbles.all[landmark.pebble].at - place_of(landmark.lay)
  if slip.length() <= sight { slip } else { none }
}

fn pass_landmark(edit world: World, id: AntId, known: Landmark, has_moved: Bool) {
  proved require world.bodies[id].tumble is none
  proved require world.colony.ants[id].landmarks.has(known)
  claim learns_only_by_looking(old world, world)

  edit one = world.bodies[id]
  pebble = world.terrain.pebbles.all[known.pebble]
  seen = if has_moved { noticing.sighting(pebble, one.at) else known } else { known }
  world.colony.look_again(id, Size(one.trip.next), seen)
  one.trip.next += if one.trip.is_outbound { 1 } else { -1 }
  one.trip.searched = 0
}

// She circles the place where a landmark should be, and at last crosses it off. If that has
// cost her the way, she's lost.
fn search(edit world: World, id: AntId, place: Vec2, speed: F32) {
  claim learns_only_by_looking(old world, world)

  edit one = world.bodies[id]
  one.trip.searched += 1
  around = direction(F32(one.trip.searched) * 0.09 + F32(id)) * (3 + F32(id % 4))
  one.walk(
    world.terrain.pebbles,
    one.way_to(world.terrain.keep_inside(place + around)),
    min(speed, 14),
  )
  if one.trip.searched < search_ticks { return }

  world.colony.look_again(id, Size(one.trip.next), none)
  if not one.trip.is_outbound { one.trip.next -= 1 }
  one.trip.searched = 0
  if not world.colony.ants[id].knows_way { straying.begin(edit world, id) }
}

// Each ant keeps a little to her right, so that those coming and going don't walk through each
// other.
fn lane(id: AntId, facing: Vec2) -> Vec2 { facing.perpendicular() * (0.5 + F32(id % 5) * 0.3) }

pub fn course_of(terrain: Terrain, from: NestId, to: NestId) -> Course {
  Course.between(terrain.nest(from), terrain.nest(to))
}

// The places where an ant stood to look at her landmarks, with the rim of a nest at each end.
pub fn remembered_path(world: World, id: AntId, to: NestId) -> List<Vec2> {
  stops = world.colony.ants[id].landmarks.map(landmark => place_of(landmark.stood))
  (start, end) = (world.terrain.nest(world.bodies[id].home), world.terrain.nest(to))
  var path: List<Vec2> = [start.rim_toward(stops.first() else end.center)]
  path.extend(stops)
  path.push(end.rim_toward(stops.last() else start.center))
  path
}
