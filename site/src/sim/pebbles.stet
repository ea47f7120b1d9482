// The pebbles that the ants find their way by.
import shading { Vec2, vec2 }

pub data Pebble { id: Size, at: Vec2, radius: F32 }

const cell_size: F32 = 4
const cells_across = 90

// Every walking ant looks for her nearest pebble at every tick, so `nearest_in_cell` has the answer
// for each cell of a square grid around the origin.
pub type Pebbles { pub readonly all: List<Pebble>, nearest_in_cell: List<u16> }
  // A landmark names its pebble by this id, so it has to lead back to the same one.
  claim every index, pebble in @all { pebble.id == index }

pub fn Pebbles.new(take all: List<Pebble>) -> Pebbles {
  proved require every index, pebble in all { pebble.id == index }

  Pebbles { nearest_in_cell: find_nearest_in_cells(all), all }
}

fn find_nearest_in_cells(all: [Pebble]) -> List<u16> {
  List.filled_by(cells_across * cells_across, cell => {
    place = vec2(F32(cell % cells_across), F32(cell / cells_across))
    u16(search_nearest(all, (place + 0.5 - F32(cells_across) / 2) * cell_size))
  })
}

fn search_nearest(all: [Pebble], at: Vec2) -> Size {
  var nearest: Size = 0, least = F32.infinity()
  for pebble in all {
    distance = (pebble.at - at).length_squared()
    if distance < least { (nearest, least) = (pebble.id, distance) }
  }

  nearest
}

// Where two pebbles are about as near as each other, this may be either.
pub fn Pebbles.nearest(self, at: Vec2) -> read Pebble {
  column = (at.x / cell_size + F32(cells_across) / 2).to_int_clamped(0, cells_across - 1)
  row = (at.y / cell_size + F32(cells_across) / 2).to_int_clamped(0, cells_across - 1)
  @all[@nearest_in_cell[row * cells_across + column]]
}

// Returns false if it's there already.
pub fn Pebbles.move(edit self, id: Size, to: Vec2) -> ignorable Bool {
  if @all[id].at == to { return false }
  @all[id].at = to
  @nearest_in_cell = find_nearest_in_cells(@all)
  true
}

test "the nearest pebble is still found after one has moved" {
  var pebbles = Pebbles([
    Pebble { id: 0, at: vec2(-50, 20), radius: 2 },
    Pebble { id: 1, at: vec2(60, -90), radius: 2 },
  ])

  expect pebbles.nearest(vec2(-40, 30)).id == 0 and pebbles.nearest(vec2(900, -900)).id == 1
  pebbles.move(1, vec2(-38, 32))
  expect pebbles.nearest(vec2(-40, 30)).id == 1 and pebbles.nearest(vec2(-50, 18)).id == 0
}
