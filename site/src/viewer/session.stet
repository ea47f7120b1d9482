// The world together with the person who's watching it: their view, their hand and their clock.
import shading { Vec2, vec2 }
import extra/gestures { Motion }
import /site/src/sim/body { tick_seconds, ticks }
import /site/src/sim/world { World }
import ./camera { Camera }
import ./cursor { Cursor }
import ./following
import ./gaze { Gaze }
import ./history { History }
import ./meddling { Grip }
import ./picking { Subject, Target }

// The page opens in the middle of a move, when there's already a tree to see.
const head_start = ticks(210)

pub table Speed | times: Int {
  natural       | 1
  brisk         | 4
  time_lapse    | 12
}

pub fn Speed.next(self) -> Speed { Speed.all[(Int(self) + 1) % Speed.all.size] }

// A straight part of a drag. It's in the world's units, so it stays put if the view moves on.
pub data Leg { grip: Grip, from: Vec2, to: Vec2 }

// `pointer` is in CSS pixels. `between` is the part of a tick that has passed since the last.
pub data Session {
  world: World,
  camera: Camera,
  history: History = History(),
  pointer: Vec2? = none,
  grip: Grip? = none,
  cursor: Cursor = Cursor(),
  followed: Subject? = none,
  gaze: Gaze = :free,
  speed: Speed = :natural,
  is_paused: Bool = false,
  between: F32 = 0,
}

pub fn Session.new(world: World, window: Vec2) -> Session {
  Session { camera: Camera { half_size: world.terrain.half_size, window }, world }
}

pub fn Session.opening(window: Vec2) -> Session {
  var session = Session(World.new(1, is_tall: window.y > window.x), window)
  session.world.is_windy = true
  _ = meddling.gust(edit session)
  for _ in 0..head_start { session.step() }
  session
}

// A new colony rests on new sand, with the viewer's settings kept.
pub fn Session.start_over(edit self, seed: u32) {
  fresh = World {
    ..World.new(seed, is_tall: @camera.window.y > @camera.window.x),
    temperament: @world.temperament,
    is_windy: @world.is_windy,
  }

  self = Session { ..Session(fresh, @camera.window), cursor: @cursor }
  @cursor.let_go()
}

// Shows the world at one of the timeline's positions.
pub fn Session.go_to(edit self, position: Size) {
  @history.go_to(position, edit @world)
  @halt()
}

pub fn Session.run_again(edit self, row: Size) {
  @history.run_again(row, edit @world)
  @halt()
}

fn Session.halt(edit self) {
  (@is_paused, @grip) = (true, none)
  @cursor.let_go()
}

fn Session.step(edit self) {
  @world.step()
  @history.note_tick(@world)
}

// Returns true if it has paused, because a second or later try has just ended.
pub fn Session.advance(edit self, seconds: F32) -> ignorable Bool {
  var has_paused = false
  was_at = following.place(self)
  if not @is_paused { @between += seconds * F32(@speed.times) / tick_seconds }
  while @between >= 1 {
    // A brush that's held still goes on keeping ants away.
    for at in @brushes() { meddling.pull(edit self, :brush, at, at) }
    @step()
    @between -= 1
    if @has_just_ended_a_later_try() { (has_paused, @is_paused, @between) = (true, true, 0) }
  }

  gaze.advance(edit self, was_at, seconds)
  has_paused
}

fn Session.has_just_ended_a_later_try(self) -> Bool {
  @world.record.current.ended == @world.now
    and @history.logbook.rows.first() is some(current)
    and current.nth > 1
}

// Fingers do some of each at once.
pub fn Session.pinch(edit self, motion: Motion, is_pan: Bool) {
  @grip = :view
  gaze.move_view(edit self, motion, is_pan: is_pan)
}

// The pointer and the cursor may each hold one.
pub fn Session.brushes(self) -> List<Vec2> {
  var places = List<Vec2>()
  if @grip is some(:brush) and @pointer is some(point) { places.push(@camera.to_world(point)) }
  if @cursor.grip is some(:brush) { places.push(@cursor.place(@camera)) }
  places
}

// What's held by the pointer or the cursor, whichever was used last.
pub fn Session.held(self) -> Grip? {
  if @pointer is none { @cursor.grip } else { @grip }
}

// What's under that one.
pub fn Session.target(self) -> Target? {
  picking.target_at(@world, @camera, try (@pointer else @cursor.shown_point(@camera)))
}

// This is called once the pointer has moved too far for its press to be a tap.
pub fn Session.drag(edit self, motion: Motion, moves_view: Bool) {
  @pointer = vec2(F32(motion.x), F32(motion.y))
  if moves_view or motion.pointer_count > 1 or @grip is some(:view) {
    @grip = :view
    gaze.move_view(edit self, motion)
  } else {
    @drag_along(@leg_of(motion, @grip))
  }
}

// A drag that has no grip yet takes hold of what's under its start.
pub fn Session.leg_of(self, motion: Motion, grip: Grip?) -> Leg {
  to = vec2(F32(motion.x), F32(motion.y))
  from = to - vec2(F32(motion.dx), F32(motion.dy))
  Leg {
    grip: grip else meddling.grip_at(self, from),
    from: @camera.to_world(from),
    to: @camera.to_world(to),
  }
}

pub fn Session.drag_along(edit self, leg: Leg) {
  @grip = leg.grip
  meddling.pull(edit self, leg.grip, leg.from, leg.to)
}
