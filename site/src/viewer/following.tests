import shading { vec2 }
import /site/src/rules/units { AntId }
import /site/src/sim/course { Course }
import /site/src/sim/world { World, moving_world }
import ./meddling
import ./session { pixel_at, session_on }

test "the camera keeps up with the pupil who's watched, and draws back when she's let go" {
  var session = session_on(moving_world(seconds: 40))
  expect watch_a_lesson(edit session)
  for _ in 0..180 { session.advance(1.0 / 60.0) }
  pupil = session.followed?.ant else panic("somebody is followed")
  expect session.world.colony.ants[pupil].tie is :following(_)
  expect (session.camera.rectangle().size.y - 46).abs() < 1
    and session.world.bodies[pupil].is_near(session.camera.center, 5)

  stop(edit session)
  for _ in 0..180 { session.advance(1.0 / 60.0) }
  expect session.camera.zoom < 1.01
}

test "there's no lesson to watch in a colony at rest" {
  var session = session_on(World.new(1))
  expect not watch_a_lesson(edit session) and session.followed is none
}

test "the only ant who's out can be watched again" {
  var session = session_on(moving_world(seconds: 0))
  while session.world.busy_ants().is_empty() { session.world.step() }
  [scout] = session.world.busy_ants() else panic("scouts leave one at a time")
  for _ in 0..2 {
    expect watch_a_lesson(edit session) and session.followed?.ant == scout
  }
}

test "tapping a bud follows the ant whose branch it ends" {
  var session = session_on(moving_world(seconds: 100)), tapped = 0
  buds = session.world.tree.families.values().flat_map(family => family.branches)
  for branch in buds {
    // An ant who's walking over a bud would be tapped first.
    if session.world.bodies.any(one => one.is_near(branch.bud, 5)) { continue }
    _ = meddling.tap(edit session, pixel_at(branch.bud))
    expect session.followed?.ant == branch.ant
    tapped += 1
  }

  expect tapped > 10
}

test "of two buds on the same spot, a tap finds the one that's drawn on top" {
  var session = session_on(World.new(1))
  course = Course { start: vec2(-100, 0), end: vec2(100, 0) }
  for scout in [AntId(7), 8] {
    _ = session.world.tree.found(scout, [course.start, course.end], :thyme, course, 0)
  }

  _ = meddling.tap(edit session, pixel_at(vec2(-66, 0)))
  expect session.followed?.ant == 8
}

test "the card tells of a tapped bud until its family fades, and then of its ant as she is" {
  var session = session_on(moving_world(seconds: 100))
  founder = copy session.world.tree.families.values()[0].branches[0].ant
  session.followed = Subject { ant: founder, bud: Lineage { family: 0, branch: 0 } }
  session.world.bodies[founder].lineage = none
  expect card(session)?.kin is not none and spotlit_family(session) == 0

  session.world.tree.retire_all_but(Set(), session.world.now)
  expect card(session)?.kin is none and spotlit_family(session) is none
}
