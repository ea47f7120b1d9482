// Which pebbles an ant's own steps have brought her nearer to, where they now lie, since she was
// last carried or thrown. She can learn no others.
import shading { Vec2 }
import /site/src/rules/landmark { sight }
import ./pebbles { Pebble, Pebbles }

// She has approached a pebble once she's this much nearer to it than she has been.
const least_gain: F32 = 1

// From this far off, she can't get a pebble into sight without approaching it. Sight goes by
// rounded places, which adds less than 1.5 to it.
const far: F32 = F32(sight) + 1.5 + least_gain

// A pebble that she's near, but hasn't approached. `farthest` is the farthest that she has been
// from it since she came to be near it.
data Unapproached { pebble: Pebble, farthest: F32 }

// She has approached `nothing` from when she's taken off her feet until her next step. Otherwise
// only the exceptions are listed, so most ants have none, and their steps cost nothing more.
type Approached = nothing | all_but(List<Unapproached>)

pub type Footing { approached: Approached }

pub fn Footing.new() -> Footing { Footing { approached: :all_but([]) } }

// This is only for a pebble that's in her sight.
pub fn Footing.has_approached(self, pebble: Size) -> Bool {
  @approached is :all_but(exceptions) and not exceptions.any(one => one.pebble.id == pebble)
}

pub spec fn has_approached_none(footing: Footing) -> Bool {
  every pebble: Size { not footing.has_approached(pebble) }
}

// She's being carried or thrown, so none of her earlier steps count.
pub inline fn Footing.lose(edit self) { @approached = :nothing }

// Her earlier steps were toward where this pebble used to lie. She's standing at `at`.
pub fn Footing.note_moved(edit self, pebble: Pebble, at: Vec2) {
  // 15.5 is the 13 units that she can see, 1.5 for rounding, and the unit that she has to gain.
  // It's written out so that the claim would catch a `far` that's too small.
  claim if (pebble.at - at).length() < 15.5 { not @has_approached(pebble.id) }

  if edit @approached is :all_but(exceptions) {
    exceptions.retain(one => one.pebble.id != pebble.id)
    if unapproached_if_near(pebble, at) is some(one) { exceptions.push(one) }
  }
}

pub inline fn Footing.note_step(edit self, pebbles: Pebbles, from: Vec2, to: Vec2) {
  if @approached is :all_but(exceptions) and exceptions.is_empty() { return }
  @count_step(pebbles, from, to)
}

fn Footing.count_step(edit self, pebbles: Pebbles, from: Vec2, to: Vec2) {
  @approached = match @approached {
    :nothing => after_step(pebbles.all.filter_map(pebble => unapproached_if_near(pebble, from)), to)
    :all_but(exceptions) => after_step(exceptions, to)
  }
}

// Begins to count her steps toward a pebble from `at`. One that's far needs no count.
fn unapproached_if_near(pebble: Pebble, at: Vec2) -> Unapproached? {
  distance = (pebble.at - at).length()
  if distance < far { Unapproached { pebble, farthest: distance } } else { none }
}

// A pebble is no longer an exception once a step has approached it, or has left it far off.
fn after_step(exceptions: [Unapproached], to: Vec2) -> Approached {
  left = exceptions.filter_map(one => {
    distance = (one.pebble.at - to).length()
    if distance >= far or distance <= one.farthest - least_gain { return none }
    Unapproached { ..one, farthest: max(one.farthest, distance) }
  })

  :all_but(left)
}
