import /site/src/rules/units { head_count }
import ./body
import ./census { Census }
import ./world { moving_world, run_for }

test "the whole colony moves, by teaching at first and mostly by carrying later" {
  set_time_limit(120s)
  var world = moving_world(seconds: 90)
  early = Census.of(world)
  expect early.in_lessons > 20 and early.in_carries == 0

  run_for(edit world, 200)
  late = Census.of(world)
  expect late.in_carries > late.in_lessons

  run_for(edit world, 150)
  expect Census.of(world) == Census { sheltered: head_count }
}

test "guides who always carry never gain a helper" {
  var world = World.new(1)
  world.temperament.quorum = 0
  expect world.lift_roof(:old_oak)
  run_for(edit world, 90)
  expect Census.of(world).sheltered > 40 and world.colony.ants.count(ant => ant.knows_way) == 12
}

test "putting the roof back ends the move, and leaves nobody outside" {
  var world = moving_world(seconds: 60)
  world.replace_roof(:old_oak)
  run_for(edit world, 90)
  expect Census.of(world) == Census { sheltered: head_count }
  expect world.bodies.count(one => one.home == :old_oak) > 2300
}

test "the colony gets under a roof on other sand too, wide or tall" {
  set_time_limit(120s)
  var world = World.new(each(2, 3, 4), is_tall: each(false, true))
  expect world.lift_roof(:old_oak)
  world.skip_ahead(body.ticks(450))
  expect Census.of(world) == Census { sheltered: head_count }
}
