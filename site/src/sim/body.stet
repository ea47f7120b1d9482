// Where an ant is, what she's doing, and how she walks. What resting ants do is `inline`, since the
// page plays some 15 million of their turns before it opens.
import shading { Vec2, direction, noise, random, saturate, vec2 }
import /site/src/rules/units { AntId, Tick, ticks_per_second }
import ./families { Lineage }
import ./footing { Footing, has_approached_none }
import ./nests { NestId }
import ./pebbles { Pebbles }
import ./route { Trip }
import ./terrain { Terrain }

pub const tick_seconds: F32 = 1.0 / 30.0

pub fn ticks(seconds: F32) -> Tick { (seconds * ticks_per_second).to_int_clamped(0, 1_000_000) }

// Some ants are a fifth quicker than most, and some a fifth slower, so that they don't move in
// waves.
pub fn briskness(id: AntId) -> F32 { 0.8 + random(id + 5000) * 0.4 }

// A number from -0.5 to 0.5 that changes smoothly, and is different for each ant.
pub fn meander(id: AntId, time: F32) -> F32 { noise(vec2(F32(id) * 3.7, time)) - 0.5 }

// `veer` is the angle by which she sets out to one side.
pub data Search { veer: F32, since: Tick }

// A guide goes round from `returning` to `fetching` to `outbound`, when her pupil or her passenger
// is `accompanying` her.
pub type Task =
  | resting
  | scouting(Search)
  | straying(since: Tick)
  | returning
  | fetching(AntId)
  | outbound
  | accompanying

// `was_at` is where she was a tick ago, and `stride` is how far she has walked, which swings her
// legs. `home` is the nest that she last rested in. She stands still while `pause` counts down.
// `tumble` is her velocity while she rolls away from the brush.
pub data Body {
  at: Vec2,
  was_at: Vec2,
  facing: Vec2,
  goal: Vec2,
  home: NestId,
  task: Task = :resting,
  lineage: Lineage? = none,
  trip: Trip = Trip {},
  stride: F32 = 0,
  pause: Tick = 0,
  tumble: Vec2? = none,
  footing: Footing = Footing(),
}

pub fn Body.start(edit self, task: Task) { (@task, @pause) = (task, 0) }

pub fn Body.is_resting_in(self, nest: NestId) -> Bool { @task is :resting and @home == nest }

pub fn Body.is_missing_a_pebble(self) -> Bool {
  @task is :returning | :outbound and @trip.searched > 0
}

// Where she's drawn, as `between` runs from 0 to 1 through the latest tick.
pub fn Body.place(self, between: F32) -> Vec2 { @was_at.mix(@at, between) }

pub inline fn Body.is_near(self, place: Vec2, distance: F32) -> Bool {
  (place - @at).length_squared() < distance * distance
}

// Counts a tick off her pause. Returns false if it's over.
pub inline fn Body.keep_pausing(edit self) -> Bool {
  if @pause == 0 { return false }
  @pause -= 1
  true
}

// Rolls her on for a tick, and slows her down. Returns false if she's on her feet.
pub inline fn Body.keep_tumbling(edit self, terrain: Terrain) -> Bool {
  claim if old @tumble is not none { has_approached_none(@footing) }

  velocity = @tumble else return false
  @at = terrain.keep_inside(@at + velocity * tick_seconds)
  @facing = @facing.rotate(direction(velocity.length() * 0.012))
  @stride += 0.4
  @footing.lose()
  @tumble = if velocity.length() > 3 { velocity * 0.88 } else { none }
  true
}

// This is `normalize_or_zero`, but it chooses between numbers and not between vectors, which a
// browser would have to allocate.
inline fn unit(way: Vec2) -> Vec2 {
  length = way.length()
  way * (if length > 0 { 1 / length } else { 0 })
}

pub inline fn Body.turn_toward(edit self, way: Vec2) {
  // Adding the opposite of her facing would never turn her, so she starts off to one side.
  is_behind = way.dot(@facing) < -0.95
  aim = vec2(if is_behind { -@facing.y } else { way.x }, if is_behind { @facing.x } else { way.y })
  @facing = unit(@facing + aim * 0.28)
}

// She slows down for a sharp turn, which keeps her from circling a goal that she can't reach.
pub inline fn Body.walk(edit self, pebbles: Pebbles, way: Vec2, speed: F32) {
  @turn_toward(way)
  distance = speed * tick_seconds * (0.2 + 0.8 * saturate(way.dot(@facing)))
  from = replace(edit @at, @at + @facing * distance)
  @footing.note_step(pebbles, from, @at)
  @stride += distance
}

pub inline fn Body.way_to(self, place: Vec2) -> Vec2 { unit(place - @at) }

// Walks toward a place, and swerves around the nearest pebble. She can climb too, so a heap of them
// doesn't trap her.
pub fn Body.walk_around(edit self, pebbles: Pebbles, place: Vec2, speed: F32) {
  pebble = pebbles.nearest(@at)
  (way, inward) = (@way_to(place), @way_to(pebble.at))
  clearance = pebble.radius + 3.5
  if not @is_near(pebble.at, clearance)
      or way.dot(inward) < 0
      or (place - pebble.at).length() < clearance {
    return @walk(pebbles, way, speed)
  }

  aside = inward.perpendicular() * (if inward.cross(way) < 0 { -1 } else { 1 })
  @walk(
    pebbles,
    way.mix(aside, saturate((clearance - (pebble.at - @at).length()) / 2.5)).normalize_or_zero(),
    speed,
  )
}
