import ./world { moving_world, run_for }

// Returns the move before that one.
fn run_until_move(edit world: World, number: Int) -> Move {
  for _ in 0..500 {
    before = copy world.record.current
    run_for(edit world, 1)
    if world.record.current.number == number { return before }
  }

  panic("move {number} never began")
}

test "the wind sends the colony out to two nests, back to one, and out again" {
  set_time_limit(120s)
  var world = moving_world(seconds: 0)
  world.is_windy = true
  first = run_until_move(edit world, 2)
  expect world.terrain.nests.map(nest => nest.has_roof) == [true, false, false]
  expect first.taught + first.carried + world.tree.families.size == head_count
  expect first.carried > 3 * first.taught > 600
  expect world.tree.families.all((_, family) => family.retired is not none)

  second = run_until_move(edit world, 3)
  expect world.terrain.nests.map(nest => nest.has_roof) == [false, true, true]
  expect [second.number, first.number] == [2, 1]
  expect world.tree.families.all((_, family) => family.to == :old_oak)
}

test "three moves that are left alone take the same times, with as many taught and carried" {
  set_time_limit(120s)
  is_tall = each(false, true)
  var world = World.new(if is_tall { 2 } else { 1 }, is_tall)
  world.is_windy = true
  _ = run_until_move(edit world, 1)
  figures = [2, 3, 4].map(next => {
    move = run_until_move(edit world, next)
    (((move.ended else panic("it's over")) - move.began) / 30, move.taught, move.carried)
  })

  expect figures
    == if is_tall {
      [(378, 453, 1935), (381, 492, 1896), (372, 414, 1974)]
    } else {
      [(379, 453, 1935), (403, 444, 1944), (379, 422, 1966)]
    }
}

test "without wind a sheltered colony is left in peace" {
  var world = World.new(1)
  run_for(edit world, 30)
  expect world.terrain.nests.all(nest => nest.has_roof)
}

test "lifting the roof off an empty nest starts no move" {
  var world = World.new(1)
  expect world.lift_roof(:thyme) and world.record.current.number == 0
}

// These figures are exact, so any change to how the ants go shows here.
test "carrying after 8 helpers takes 6:17 and after 30 takes 6:28, but they differ most at 5:00" {
  set_time_limit(120s)
  (quorum, sheltered, seconds) = each((8, 1199, 377), (30, 111, 388))
  var world = moving_world(seconds: 0)
  world.temperament.quorum = Size(quorum)
  run_for(edit world, 300)
  expect Census.of(world).sheltered == sheltered
  run_for(edit world, 90)
  expect world.record.current.ended == Size(seconds * 30)
}
