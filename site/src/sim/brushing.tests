import shading { vec2 }
import ./body { ticks }
import ./world { moving_world, run_for }

// Runs until a pair is out on the sand, and returns the guide and her partner.
fn first_pair(edit world: World) -> (AntId, AntId) {
  loop {
    world.step()
    for id in 0..head_count {
      if not world.colony.ants[id].knows_way or world.bodies[id].at.x < -70 { continue }
      if world.colony.ants[id].tie.partner() is some(partner) { return (id, partner) }
    }
  }
}

test "a leader stands and waits for a pupil who's swept away, and then goes on with her" {
  var world = moving_world(seconds: 0)
  world.temperament.patience = ticks(60)
  (leader, pupil) = first_pair(edit world)
  sweep(edit world, world.bodies[pupil].at, world.bodies[pupil].at)
  run_for(edit world, 0.5)
  stood = world.bodies[leader].at
  expect not world.bodies[pupil].is_near(stood, 6)

  while not world.bodies[pupil].is_near(stood, guiding.touching_distance) {
    world.step()
    expect world.bodies[leader].at == stood
  }

  run_for(edit world, 5)
  expect world.colony.ants[pupil].tie == :following(leader)
    and not world.bodies[leader].is_near(stood, 10)
}

test "a leader whose pupil is kept away gives up, and the pupil is lost" {
  var world = moving_world(seconds: 0)
  (leader, pupil) = first_pair(edit world)
  world.bodies[pupil].at += vec2(0, 10)
  :leading(_, already_waited) = world.colony.ants[leader].tie else panic("she's leading")
  for _ in already_waited..=world.temperament.patience {
    expect world.colony.ants[pupil].tie == :following(leader)
    separate(edit world, leader, vec2(0, 1))
    world.step()
  }

  expect world.bodies[leader].task is :returning and world.bodies[pupil].task is :straying(_)
}

test "a passenger who's swept off is lost, and her carrier goes back for another" {
  var world = moving_world(seconds: 0)
  world.temperament.quorum = 0
  (carrier, passenger) = first_pair(edit world)
  sweep(edit world, world.bodies[carrier].at - vec2(0, 9), world.bodies[carrier].at + vec2(0, 9))
  run_for(edit world, 1)
  expect world.bodies[carrier].task is not :outbound
    and world.bodies[passenger].task is :straying(_)
}

test "the brush doesn't reach under a roof" {
  var world = World.new(1)
  sweep(edit world, vec2(-150, 10), vec2(-100, 10))
  expect world.bodies.all(one => one.tumble is none)
}

test "a brush that's held beside a leader keeps her pupil off, and doesn't drive her far away" {
  var world = moving_world(seconds: 0)
  (leader, pupil) = first_pair(edit world)
  spot = world.bodies[leader].at - vec2(3, 0)
  while world.colony.ants[leader].tie is :leading(_, _) {
    sweep(edit world, spot, spot)
    world.step()

    // One throw rolls her for at most 24 units.
    expect world.bodies[pupil].is_near(spot, 40)
  }

  expect world.bodies[pupil].task is :straying(_)
}

test "the brush doesn't reach a pupil who's under a roof by way of her leader" {
  var world = moving_world(seconds: 0)
  while not world.colony.ants.any(ant => ant.tie is :leading(_, _)) { world.step() }
  leader = world.colony.ants.find_where(ant => ant.tie is :leading(_, _)) else panic("there's one")
  pupil = world.colony.ants[leader].tie.partner() else panic("she's leading")
  world.replace_roof(:old_oak)
  while world.terrain.is_under_roof(world.bodies[leader].at) { world.step() }
  expect world.terrain.is_under_roof(world.bodies[pupil].at)

  sweep(edit world, world.bodies[leader].at, world.bodies[leader].at)
  expect world.bodies[pupil].tumble is none
}
