// What an ant can remember of a pebble. Her memory is coarse, so it's kept in whole units.

// An ant is about two units long, and can make out a pebble from this far away.
pub const sight = 13

pub data Spot { x: i16, y: i16 }

// `lay` is where the pebble was, and `stood` is where the ant was as she looked at it.
pub type Landmark { pub readonly pebble: Size, pub readonly lay: Spot, pub readonly stood: Spot }
  // Nobody remembers a pebble that she couldn't have seen from where she stood.
  claim distance_squared(@lay, @stood) <= sight * sight

// Returns none if the pebble is out of sight.
pub fn Landmark.sighted(pebble: Size, lay: Spot, stood: Spot) -> Landmark? {
  spec across = Int(lay.x) - Int(stood.x)
  spec down = Int(lay.y) - Int(stood.y)
  claim (result is none) == (across * across + down * down > sight * sight)
  claim if result is some(seen) {
    seen.pebble == pebble and seen.lay == lay and seen.stood == stood
  }

  if distance_squared(lay, stood) > sight * sight { return none }
  Landmark { pebble, lay, stood }
}

fn distance_squared(a: Spot, b: Spot) -> Int {
  (across, down) = (Int(a.x) - b.x, Int(a.y) - b.y)
  across * across + down * down
}

expect Landmark.sighted(0, Spot { x: 5, y: 12 }, Spot { x: 0, y: 0 }) is not none
expect Landmark.sighted(0, Spot { x: 6, y: 12 }, Spot { x: 0, y: 0 }) is none
