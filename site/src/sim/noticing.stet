// How an ant on her own feet picks out landmarks.
import shading { Vec2, vec2 }
import /site/src/rules/landmark { Landmark, Spot }
import /site/src/rules/units { AntId }
import ./body { ticks }
import ./nests { nest_radius }
import ./pebbles { Pebble }
import ./world { World }

// She doesn't stop for a new landmark until she's this far from the last.
const landmark_spacing: F32 = 15

fn spot_at(at: Vec2) -> Spot {
  Spot {
    x: i16(at.x.round().to_int_clamped(-999, 999)),
    y: i16(at.y.round().to_int_clamped(-999, 999)),
  }
}

pub fn place_of(spot: Spot) -> Vec2 { vec2(F32(spot.x), F32(spot.y)) }

pub fn sighting(pebble: Pebble, from: Vec2) -> Landmark? {
  Landmark.sighted(pebble.id, spot_at(pebble.at), spot_at(from))
}

// If she has just drawn level with a pebble that's new to her, she stops and turns to study it.
pub fn look_around(edit world: World, id: AntId, study_seconds: F32) {
  edit one = world.bodies[id]
  pebble = world.terrain.pebbles.nearest(one.at)
  if one.facing.dot(pebble.at - one.at) > 0 or world.terrain.nest_at(one.at) is not none { return }

  // A route begins where she heads away from home, and not while she's still finding her way out.
  home = world.terrain.nest(one.home).center
  if one.is_near(home, nest_radius * 2) and one.facing.dot(one.way_to(home)) > -0.5 { return }

  known = world.colony.ants[id].landmarks
  if known.last() is some(last) and one.is_near(place_of(last.stood), landmark_spacing) { return }
  if known.any(other => other.pebble == pebble.id) { return }
  seen = sighting(pebble, one.at) else return

  world.colony.notice(id, seen)
  (one.goal, one.pause) = (pebble.at, ticks(study_seconds))
}
