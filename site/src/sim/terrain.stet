// A patch of sand, with its nests and pebbles. The origin is in the middle, and y runs down.
import shading { Vec2, saturate, vec2 }
import ./body { tick_seconds }
import ./dice { Dice }
import ./nests { Nest, NestId, nest_radius }
import ./pebbles { Pebble, Pebbles }

const pebble_count = 100
const pebble_spacing: F32 = 17

pub type Nests = List<Nest> where it.size == NestId.all.size

// The ants stay within `half_size` of the origin. `scattered` has the pebbles as they first lay.
pub data Terrain { half_size: Vec2, nests: Nests, pebbles: Pebbles, scattered: Pebbles }

// A tall terrain is a wide one on its side, to suit a phone.
pub fn Terrain.new(edit dice: Dice, is_tall: Bool) -> Terrain {
  half_size = upright(vec2(170, 98), is_tall)
  all_nests = NestId.all.map(id => Nest { id, center: upright(id.center, is_tall) })
  scattered = scatter_pebbles(edit dice, half_size, all_nests)
  Terrain { half_size, nests: all_nests, pebbles: scattered, scattered }
}

fn upright(at: Vec2, is_tall: Bool) -> Vec2 {
  if is_tall { vec2(at.y, at.x) } else { at }
}

fn scatter_pebbles(edit dice: Dice, half_size: Vec2, all_nests: [Nest]) -> Pebbles {
  var placed = List<Pebble>()
  while placed.size < pebble_count {
    at = vec2(dice.between(-1, 1), dice.between(-1, 1)) * (half_size - 4)
    if all_nests.any(nest => (at - nest.center).length() < nest_radius + 10) { continue }
    if placed.any(pebble => (at - pebble.at).length() < pebble_spacing) { continue }
    placed.push(Pebble { id: placed.size, at, radius: 1.9 + dice.between(0, 1).powi(2) * 1.8 })
  }

  Pebbles(placed)
}

pub fn Terrain.step(edit self) {
  for edit nest in @nests {
    nest.openness =
      saturate(nest.openness + tick_seconds * (if nest.has_roof { -1.2 } else { 0.7 }))
  }
}

pub fn Terrain.finish_moving_roofs(edit self) {
  for edit nest in @nests {
    nest.openness = if nest.has_roof { 0 } else { 1 }
  }
}

pub inline fn Terrain.nest(self, id: NestId) -> read Nest { @nests[Int(id)] }

pub fn Terrain.nest_at(self, at: Vec2) -> NestId? {
  @nests.first_where(nest => nest.covers(at))?.id
}

pub fn Terrain.is_under_roof(self, at: Vec2) -> Bool {
  @nests.any(nest => nest.has_roof and nest.covers(at))
}

pub fn Terrain.nearest_shelter(self, at: Vec2) -> Nest {
  @nests.filter(nest => nest.has_roof).min_by(nest => (nest.center - at).length_squared())
    else panic("the last roof is never lifted")
}

pub fn Terrain.keep_inside(self, at: Vec2) -> Vec2 { at.min(@half_size).max(@half_size * -1) }

// A pebble can go anywhere on the sand, but not into a nest. Returns false if it hasn't moved.
pub fn Terrain.move_pebble(edit self, id: Size, to: Vec2) -> ignorable Bool {
  var at = @keep_inside(to)
  for nest in @nests {
    clearance = nest_radius + @pebbles.all[id].radius + 2
    outward = (at - nest.center).normalize() else vec2(1, 0)
    if (at - nest.center).length() < clearance { at = nest.center + outward * clearance }
  }

  @pebbles.move(id, at)
}

pub fn Terrain.put_pebbles_back(edit self) { @pebbles = @scattered }

test "a pebble that's put anywhere lands on the sand" (seed: u8, x: i16, y: i16) {
  var dice = Dice(seed)
  var terrain = Terrain.new(edit dice, is_tall: seed % 2 == 1)
  for to in [vec2(F32(x), F32(y)), terrain.nest(:thyme).center] {
    terrain.move_pebble(5, to)
    at = terrain.pebbles.all[5].at
    expect terrain.nest_at(at) is none and terrain.keep_inside(at) == at
  }
}
