// Finds the ants who are passing each other.
import /site/src/rules/units { AntId }
import ./world { World }

const cell_size: F32 = 3

// Each guide meets the last one who was found in the same small cell of ground.
pub fn introduce(edit world: World, ants: [AntId]) {
  var last_in_cell = Map<Int, AntId>()
  for id in ants {
    if not world.colony.ants[id].knows_way { continue }
    place = world.bodies[id].at / cell_size + 100
    cell = place.y.to_int_clamped(0, 199) * 200 + place.x.to_int_clamped(0, 199)
    if last_in_cell.get(cell) is some(other) {
      world.colony.meet(id, other, world.now)
      world.colony.meet(other, id, world.now)
    }

    last_in_cell[cell] = id
  }
}
