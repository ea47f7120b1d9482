import ./world { run_for }

test "scouts leave an open nest, note landmarks, and find both of the others" {
  var world = World.new(1)
  expect world.lift_roof(:old_oak)
  run_for(edit world, 10)
  expect world.bodies.count(one => one.task is :scouting(_)) == 12
  expect world.colony.ants.count(ant => ant.landmarks.size >= 2) == 12

  run_for(edit world, 15)
  for nest in [NestId.thyme, :clover] { expect world.bodies.any(one => one.trip.to == nest) }
}
