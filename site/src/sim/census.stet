// A count of what all the ants are doing.
import /site/src/rules/units { head_count }
import ./world { World }

// Each ant is in exactly one of these. Scouts and guides who have no partner are `running`.
pub data Census {
  waiting: Int = 0,
  running: Int = 0,
  in_lessons: Int = 0,
  in_carries: Int = 0,
  sheltered: Int = 0,
}

spec fn total(census: Census) -> Int {
  census.waiting + census.running + census.in_lessons + census.in_carries + census.sheltered
}

pub spec fn is_sheltered(world: World, id: Int) -> Bool {
  world.colony.ants[id].tie is :alone
    and world.bodies[id].task is :resting
    and world.terrain.nest(world.bodies[id].home).has_roof
}

pub fn Census.of(world: World) -> Census {
  // The five counts that the page shows always add up to the whole colony.
  claim total(result) == 2400
  claim (result.sheltered == head_count) == every id in 0..head_count { is_sheltered(world, id) }

  var census = Census {}
  for id, one in world.bodies {
    invariant total(census) == id and census.sheltered <= id
    invariant (census.sheltered == id) == every earlier in 0..id { is_sheltered(world, earlier) }

    match world.colony.ants[id].tie {
      :leading(_, _) | :following(_) => census.in_lessons += 1
      :carrying(_, _) | :carried(_) => census.in_carries += 1
      :alone if one.task is not :resting => census.running += 1
      :alone if world.terrain.nest(one.home).has_roof => census.sheltered += 1
      :alone => census.waiting += 1
    }
  }

  census
}
