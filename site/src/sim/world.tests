pub fn run_for(edit world: World, seconds: F32) {
  for _ in 0..ticks(seconds) { world.step() }
}

// The colony, this long after the roof came off its first nest.
pub fn moving_world(seconds: F32) -> World {
  var world = World.new(1)
  expect world.lift_roof(:old_oak)
  run_for(edit world, seconds)
  world
}

// The same, but its guides carry after so few helpers that there are soon pairs of both kinds. The
// resting ants haven't stirred, which saves time.
pub fn hurried_world(seconds: F32, quorum: Size = 2, is_tall: Bool = false) -> World {
  var world = World.new(1, is_tall)
  world.temperament.quorum = quorum
  expect world.lift_roof(:old_oak)
  world.skip_ahead(ticks(seconds))
  world
}

test "a colony that has a roof stays under it" {
  var world = World.new(1)
  run_for(edit world, 20)
  expect world.bodies.all(one => world.terrain.nest_at(one.at) == :old_oak)
}

test "the last roof can't be lifted" {
  var world = World.new(1)
  expect NestId.all.map(id => world.lift_roof(id)) == [true, true, false]
  expect world.terrain.nests.map(nest => nest.has_roof) == [false, false, true]
}

test "ants spill out of an open nest, and go back in when it has its roof again" {
  var world = moving_world(seconds: 10)
  expect world.bodies.count(one => one.task is :resting and world.terrain.nest_at(one.at) is none)
    > 100

  world.replace_roof(:old_oak)
  run_for(edit world, 25)
  expect world.bodies.all(
    one => one.task is not :resting or world.terrain.nest_at(one.at) == one.home
  )
}
