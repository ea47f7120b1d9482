import shading { vec2 }
import /site/src/rules/units { head_count }
import ./brushing
import ./world { World, least_patience_seconds, moving_world }

// Runs until a pupil picks out a landmark, and returns her leader and her.
fn next_study(edit world: World) -> (AntId, AntId) {
  for _ in 0..60 * 30 {
    known = world.colony.ants.map(ant => ant.landmarks.size)
    world.step()
    for id in 0..head_count {
      :following(leader) = world.colony.ants[id].tie else continue
      if world.colony.ants[id].landmarks.size > known[id] { return (leader, id) }
    }
  }

  panic("no pupil has studied a pebble for a minute")
}

test "a pupil stands and faces a new landmark for about a second, while her leader waits" {
  var world = moving_world(seconds: 30)
  for _ in 0..40 {
    (leader, pupil) = next_study(edit world)
    (stood, leader_stood) = (world.bodies[pupil].at, world.bodies[leader].at)
    studied = world.colony.ants[pupil].landmarks.last() else panic("she has just learned it")
    pebble = world.terrain.pebbles.all[studied.pebble].at

    var still = 0, facing = world.bodies[pupil].facing
    while world.bodies[pupil].at == stood and still < 300 {
      expect world.bodies[leader].is_near(stood, 4.5)
      if still == 27 { facing = world.bodies[pupil].facing }
      world.step()
      if world.bodies[pupil].at == stood { still += 1 }
    }

    // It's 33 ticks for most ants, and they're up to a fifth quicker or slower.
    expect 27 <= still <= 41
    expect facing.dot((pebble - stood).normalize_or_zero()) > 0.95
    expect world.bodies[leader].is_near(leader_stood, 1.5)
    expect world.colony.ants[leader].tie is :leading(_, waited) and waited > 15
  }
}

test "a pupil who's brushed away from a pebble stops studying, but remembers it" {
  var world = moving_world(seconds: 30)
  (_, pupil) = next_study(edit world)
  known = copy world.colony.ants[pupil].landmarks
  brushing.separate(edit world, pupil, vec2(0, 1))
  expect world.bodies[pupil].pause == 0
  while world.bodies[pupil].tumble is not none { world.step() }
  expect world.colony.ants[pupil].landmarks == known
}

test "a leader who has only a second of patience may give up on a pupil who's studying" {
  var world = moving_world(seconds: 30), given_up = 0
  world.temperament.patience = 30
  for _ in 0..20 * 30 {
    studying = world.busy_ants()
      .filter(id => world.bodies[id].task is :accompanying and world.bodies[id].pause > 1)
    world.step()
    given_up += studying.count(id => world.colony.ants[id].tie is :alone)
  }

  expect given_up > 0
}

test "left alone, a colony with the least patience that can be set moves as one with the most" (
  seed: u32,
  is_tall: Bool,
) {
  set_time_limit(120s)
  var hasty = World.new(seed, is_tall)
  expect hasty.lift_roof(:old_oak)
  var patient = copy hasty
  hasty.temperament.patience = least_patience_seconds * 30
  patient.temperament.patience = 1_000_000
  hasty.skip_ahead(90 * 30)
  patient.skip_ahead(90 * 30)

  expect patient.record.current.taught > 0
  expect hasty.record.current.taught == patient.record.current.taught
  expect hasty.bodies == patient.bodies
}
