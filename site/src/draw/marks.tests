import /site/src/sim/places { far_corner }
import /site/src/sim/world { moving_world }
import /site/src/viewer/session { session_on }

fn marks_of(world: World) -> Marks { Marks.of(session_on(world)) }

test "the pebble that a pupil is studying is ringed" {
  var world = moving_world(seconds: 35)
  while not world.bodies.any(one => one.task is :accompanying and one.pause > 0) { world.step() }
  pupil = world.bodies.first_where(one => one.task is :accompanying and one.pause > 0)
    else panic("there's one")
  expect marks_of(world).rings.any(ring => ring.at == pupil.goal and not ring.is_dashed)
}

test "dashes mark the place of a pebble that a guide can't find" {
  var world = moving_world(seconds: 35)
  guide = world.colony.ants.first_where(ant => ant.tie is :leading(_, _)) else panic("there's one")
  last = guide.landmarks[guide.landmarks.size - 1]
  expect marks_of(world).rings.all(ring => not ring.is_dashed)

  world.move_pebble(last.pebble, far_corner)
  while not world.bodies.any(one => one.is_missing_a_pebble()) { world.step() }
  expect marks_of(world).rings.any(ring => ring.is_dashed and ring.at == place_of(last.lay))
}
