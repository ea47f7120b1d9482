// How an ant on her own feet picks out landmarks.
import shading { Vec2, vec2 }
import /site/src/rules/landmark { Landmark, Spot }
import /site/src/rules/units { AntId, head_count }
import ./body { ticks }
import ./nests { nest_radius }
import ./pebbles { Pebble }
import ./world { World }

// She doesn't stop for a new landmark until she's this far from the last.
const landmark_spacing: F32 = 15

// Whether a spot is this place, to the nearest whole unit. The extra thousandth is for the rounding
// of this test itself. The sand ends far short of 999.
spec fn is_spot_of(spot: Spot, at: Vec2) -> Bool {
  (if at.x.abs() <= 999 { (F32(spot.x) - at.x).abs() <= 0.501 })
    and (if at.y.abs() <= 999 { (F32(spot.y) - at.y).abs() <= 0.501 })
}

// Whether an ant is looking at a landmark now. She stands on its spot, on her own feet, and its
// pebble really lies where it says.
spec fn is_looking_at(world: World, id: Int, landmark: Landmark) -> Bool {
  pebbles = world.terrain.pebbles.all
  world.colony.ants[id].tie is not :carried(_)
    and world.bodies[id].tumble is none
    and is_spot_of(landmark.stood, world.bodies[id].at)
    and landmark.pebble < pebbles.size
    and is_spot_of(landmark.lay, pebbles[landmark.pebble].at)
}

// Whether each landmark that any ant has `after` is one that she had `before`, or was looking at.
pub spec fn learns_only_by_looking(before: World, after: World) -> Bool {
  every id in 0..head_count {
    every landmark in after.colony.ants[id].landmarks {
      before.colony.ants[id].landmarks.has(landmark) or is_looking_at(before, id, landmark)
    }
  }
}

fn spot_at(at: Vec2) -> Spot {
  claim is_spot_of(result, at)

  Spot {
    x: i16(at.x.round().to_int_clamped(-999, 999)),
    y: i16(at.y.round().to_int_clamped(-999, 999)),
  }
}

pub fn place_of(spot: Spot) -> Vec2 { vec2(F32(spot.x), F32(spot.y)) }

pub fn sighting(pebble: Pebble, from: Vec2) -> Landmark? {
  Landmark.sighted(pebble.id, spot_at(pebble.at), spot_at(from))
}

// If she has just drawn level with a pebble that's new to her, she stops and turns to study it.
pub fn look_around(edit world: World, id: AntId, study_seconds: F32) {
  proved require world.bodies[id].tumble is none
  claim learns_only_by_looking(old world, world)

  // An ant who's walking stops for each pebble that she learns, and for nothing else.
  spec was = old world.colony.ants[id]
  claim if world.colony.ants[id].landmarks.size > was.landmarks.size {
    world.bodies[id].pause == ticks(study_seconds)
  } else {
    was.tie is :carried(_) or identical(world.bodies, old world.bodies)
  }

  // She learns only a pebble that her own steps have brought her nearer to.
  claim every landmark in world.colony.ants[id].landmarks {
    was.landmarks.has(landmark) or (old world.bodies[id]).footing.has_approached(landmark.pebble)
  }

  edit one = world.bodies[id]
  pebble = world.terrain.pebbles.nearest(one.at)
  if one.facing.dot(pebble.at - one.at) > 0 or world.terrain.nest_at(one.at) is not none { return }

  // A route begins where she heads away from home, and not while she's still finding her way out.
  home = world.terrain.nest(one.home).center
  if one.is_near(home, nest_radius * 2) and one.facing.dot(one.way_to(home)) > -0.5 { return }

  // A pebble can also be behind her because she was carried or thrown, or it was dropped there.
  if not one.footing.has_approached(pebble.id) { return }

  known = world.colony.ants[id].landmarks
  if known.last() is some(last) and one.is_near(place_of(last.stood), landmark_spacing) { return }
  if known.any(other => other.pebble == pebble.id) { return }
  seen = sighting(pebble, one.at) else return

  world.colony.notice(id, seen)
  (one.goal, one.pause) = (pebble.at, ticks(study_seconds))
}
