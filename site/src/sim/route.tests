import shading { vec2 }
import ./places { far_corner }
import ./world { moving_world, run_for }

// A world in which a guide has just turned back from the new nest, and that guide.
fn returning_guide() -> (World, AntId) {
  var world = moving_world(seconds: 0)
  loop {
    world.step()
    if world.bodies.find_where(one => one.task is :returning) is some(id) {
      return (world, AntId(id))
    }
  }
}

fn pebbles_known(world: World, id: AntId) -> List<Size> {
  world.colony.ants[id].landmarks.map(landmark => landmark.pebble)
}

test "a route bends to follow a pebble that's nudged" {
  (start, id) = returning_guide()
  var world = start
  (known, before) = (pebbles_known(world, id), world.colony.ants[id].landmarks[2])
  world.move_pebble(before.pebble, place_of(before.lay) + vec2(0, 9))
  run_for(edit world, 9)

  after = world.colony.ants[id].landmarks[2]
  expect pebbles_known(world, id) == known
  expect after.lay.y == before.lay.y + 9 and after.stood.y > before.stood.y + 4
}

test "a guide crosses off a pebble that's gone, and goes on" {
  (start, id) = returning_guide()
  var world = start
  known = pebbles_known(world, id)
  world.move_pebble(known[2], far_corner)
  run_for(edit world, 16)
  expect pebbles_known(world, id) == known[..2] + known[3..]
  expect world.colony.ants[id].tie is :leading(_, _)
}

test "a guide who misses two pebbles in a row is lost, and in time finds a nest" {
  (start, id) = returning_guide()
  var world = start
  for pebble in pebbles_known(world, id)[2..4] { world.move_pebble(pebble, far_corner) }
  run_for(edit world, 16)
  expect world.bodies[id].task is :straying(_) and not world.colony.ants[id].knows_way

  run_for(edit world, 45)
  expect world.bodies[id].task is not :straying(_)
}

fn run_until_crossed_off(edit world: World, id: AntId, pebble: Size) {
  while pebbles_known(world, id).has(pebble) { world.step() }
}

test "a guide who's going to the new nest alone is lost at once on her second miss" {
  (start, id) = returning_guide()
  var world = start
  world.replace_roof(:old_oak)
  while world.bodies[id].task is not :outbound { world.step() }
  known = pebbles_known(world, id)
  for pebble in known[2..4] { world.move_pebble(pebble, far_corner) }
  run_until_crossed_off(edit world, id, known[3])
  expect world.bodies[id].task is :straying(_) and not world.colony.ants[id].knows_way
}

test "a miss on the way in to the new nest and another on the way back are two in a row" {
  (start, id) = returning_guide()
  var world = start
  while world.bodies[id].task is not :outbound { world.step() }
  known = pebbles_known(world, id).reversed()
  world.move_pebble(known[0], far_corner)
  while world.bodies[id].task is :outbound { world.step() }
  expect world.bodies[id].task is :returning and pebbles_known(world, id) == known[1..].reversed()

  world.move_pebble(known[1], far_corner)
  run_until_crossed_off(edit world, id, known[1])
  expect world.bodies[id].task is :straying(_) and not world.colony.ants[id].knows_way
}

test "a guide who's down to one landmark finishes her lesson, and then settles" {
  (start, id) = returning_guide()
  var world = start
  while pebbles_known(world, id).size > 1 {
    // She finds her first pebble between any two misses, so she's never lost.
    world.colony.look_again(id, 1, none)
    world.colony.look_again(id, 0, copy world.colony.ants[id].landmarks[0])
  }

  world.bodies[id].trip.next = 0
  while world.colony.ants[id].tie is :alone { world.step() }
  expect world.colony.ants[id].tie is :leading(_, _)
  while world.colony.ants[id].tie is not :alone { world.step() }
  expect world.bodies[id].is_resting_in(world.bodies[id].trip.to)
}
