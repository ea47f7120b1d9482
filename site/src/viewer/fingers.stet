// Tells a pan from a pinch. Fingers report one at a time, so no single step of theirs can.
import shading { Vec2 }

// In CSS pixels, like the fingers' places.
const least_pan: F32 = 30

// The point between the fingers, and the gap between them, which is 0 for one alone.
data Spread { middle: Vec2 = Vec2.zero(), gap: F32 = 0 }

// `began` is their spread when a finger last landed or left.
pub type Fingers { places: Map<Int, Vec2> = Map(), began: Spread = Spread {} }

pub fn Fingers.new() -> Fingers { Fingers {} }

pub fn Fingers.land(edit self, id: Int, place: Vec2) {
  @places[id] = place
  @began = @spread()
}

pub fn Fingers.slide(edit self, id: Int, place: Vec2) {
  if @places.has(id) { @places[id] = place }
}

pub fn Fingers.leave(edit self, id: Int) {
  _ = @places.swap_remove(id)
  @began = @spread()
}

// A third finger is left out.
fn Fingers.spread(self) -> Spread {
  match @places.values() {
    [] => Spread {}
    [only] => Spread { middle: only }
    [one, other, ..] => Spread { middle: (one + other) / 2, gap: (one - other).length() }
  }
}

pub fn Fingers.is_pan(self) -> Bool {
  now = @spread()
  (now.middle - @began.middle).length() > max(least_pan, (now.gap - @began.gap).abs())
}
