// Which pebbles an ant's own steps have brought her nearer to, where they now lie, since she was
// last carried or thrown. She can learn no others.
import shading { Vec2 }
import /site/src/rules/landmark { sight }
import ./pebbles { Pebble, Pebbles }

// She has approached a pebble once she's this much nearer to it than she has been.
const least_gain: F32 = 1

// From this far off, she can't get a pebble into sight without approaching it. Sight goes by
// rounded places, which adds less than 1.5 to it.
const far: F32 = F32(sight) + 1.5 + least_gain

// A pebble that she's near, but hasn't approached. `farthest` is the farthest that she has been
// from it since she came to be near it.
data Unapproached { pebble: Pebble, farthest: F32 }

// Only the exceptions are listed, so most ants have none, and their steps cost nothing more.
// There's no list from when she's taken off her feet until her next step.
pub type Footing { unapproached: List<Unapproached>? }

pub fn Footing.new() -> Footing { Footing { unapproached: some([]) } }

// This is only for a pebble that's in her sight.
pub fn Footing.has_approached(self, pebble: Size) -> Bool {
  @unapproached is some(all) and not all.any(one => one.pebble.id == pebble)
}

pub spec fn has_approached_none(footing: Footing) -> Bool {
  every pebble: Size { not footing.has_approached(pebble) }
}

// She's being carried or thrown, so none of her earlier steps count.
pub inline fn Footing.lose(edit self) { @unapproached = none }

// Her earlier steps were toward where this pebble used to lie. She's standing at `at`.
pub fn Footing.note_moved(edit self, pebble: Pebble, at: Vec2) {
  claim if (pebble.at - at).length() < 15.5 { not @has_approached(pebble.id) }

  if edit @unapproached is some(all) {
    all.retain(one => one.pebble.id != pebble.id)
    if if_near(pebble, at) is some(one) { all.push(one) }
  }
}

pub inline fn Footing.note_step(edit self, pebbles: Pebbles, from: Vec2, to: Vec2) {
  if @unapproached is some(all) and all.is_empty() { return }
  @unapproached = after_step(@unapproached else around(pebbles, from), to)
}

fn around(pebbles: Pebbles, at: Vec2) -> List<Unapproached> {
  pebbles.all.filter_map(pebble => if_near(pebble, at))
}

fn if_near(pebble: Pebble, at: Vec2) -> Unapproached? {
  distance = (pebble.at - at).length()
  if distance < far { Unapproached { pebble, farthest: distance } } else { none }
}

fn after_step(all: [Unapproached], to: Vec2) -> List<Unapproached> {
  all.filter_map(one => {
    now = try if_near(one.pebble, to)
    if now.farthest <= one.farthest - least_gain { return none }
    Unapproached { ..one, farthest: max(one.farthest, now.farthest) }
  })
}
