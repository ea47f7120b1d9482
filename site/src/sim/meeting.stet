// Finds the ants who are passing each other.
import shading { Vec2 }
import /site/src/rules/units { AntId, head_count }
import ./world { World }

const cell_size: F32 = 3

fn cell_at(at: Vec2) -> Int {
  place = at / cell_size + 100
  place.y.to_int_clamped(0, 199) * 200 + place.x.to_int_clamped(0, 199)
}

// Whether each meeting that an ant didn't have `before` is dated now, and is with an ant who knows
// the way and stands in her own cell.
spec fn meets_only_neighbors(before: World, after: World) -> Bool {
  every id in 0..head_count {
    every meeting in after.colony.ants[id].helpers.meetings {
      before.colony.ants[id].helpers.meetings.has(meeting)
        or (meeting.time == before.now
          and before.colony.ants[meeting.helper].knows_way
          and cell_at(before.bodies[meeting.helper].at) == cell_at(before.bodies[id].at))
    }
  }
}

// Each guide meets the last one who was found in the same small cell of ground.
pub fn introduce(edit world: World, ants: [AntId]) {
  claim meets_only_neighbors(old world, world)

  var last_in_cell = Map<Int, AntId>()
  for id in ants {
    invariant meets_only_neighbors(old world, world)
    invariant identical(world, World { ..old world, colony: world.colony })
    invariant every ant in 0..head_count {
      world.colony.ants[ant].knows_way == (old world).colony.ants[ant].knows_way
    }

    invariant every cell, other in last_in_cell { cell_at(world.bodies[other].at) == cell }

    if not world.colony.ants[id].knows_way { continue }
    cell = cell_at(world.bodies[id].at)
    if last_in_cell.get(cell) is some(other) {
      world.colony.meet(id, other, world.now)
      world.colony.meet(other, id, world.now)
    }

    last_in_cell[cell] = id
  }
}
