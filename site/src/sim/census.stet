// A count of what all the ants are doing.
import ./world { World }

// Each ant is in exactly one of these. Scouts and guides who have no partner are `running`.
pub data Census {
  waiting: Int = 0,
  running: Int = 0,
  in_lessons: Int = 0,
  in_carries: Int = 0,
  sheltered: Int = 0,
}

pub fn Census.of(world: World) -> Census {
  var census = Census {}
  for id, one in world.bodies {
    match world.colony.ants[id].tie {
      :leading(_, _) | :following(_) => census.in_lessons += 1
      :carrying(_) | :carried(_) => census.in_carries += 1
      :alone if one.task is not :resting => census.running += 1
      :alone if world.terrain.nest(one.home).has_roof => census.sheltered += 1
      :alone => census.waiting += 1
    }
  }

  census
}
