// The world together with the person who's watching it, and the clock that runs it or turns it
// back. What that person does is in the modules that take a Session, such as gaze and meddling.
import shading { Vec2 }
import /site/src/sim/body { tick_seconds, ticks }
import /site/src/sim/world { World }
import ./camera { Camera }
import ./cursor { Cursor }
import ./following
import ./gaze { Gaze }
import ./history { History }
import ./meddling
import ./picking { Subject }
import ./pointer { Pointer }

// The page opens in the middle of a move, when there's already a tree to see.
const head_start = ticks(210)

pub table Speed | times: Int {
  natural       | 1
  brisk         | 4
  time_lapse    | 12
}

pub fn Speed.next(self) -> Speed { Speed.all[(Int(self) + 1) % Speed.all.size] }

// `between` is the part of a tick that has passed since the last.
pub data Session {
  world: World,
  camera: Camera,
  history: History = History(),
  pointer: Pointer = Pointer(),
  cursor: Cursor = Cursor(),
  followed: Subject? = none,
  gaze: Gaze = :free,
  speed: Speed = :natural,
  is_paused: Bool = false,
  between: F32 = 0,
}

pub fn Session.new(world: World, window: Vec2) -> Session {
  Session { camera: Camera { half_size: world.terrain.half_size, window }, world }
}

pub fn Session.opening(window: Vec2) -> Session {
  var session = Session(World.new(1, is_tall: window.y > window.x), window)
  session.world.is_windy = true
  _ = meddling.gust(edit session)
  for _ in 0..head_start { session.step() }
  session
}

// A new colony rests on new sand, with the viewer's settings kept.
pub fn Session.start_over(edit self, seed: u32) {
  fresh = World {
    ..World.new(seed, is_tall: @camera.window.y > @camera.window.x),
    temperament: @world.temperament,
    is_windy: @world.is_windy,
  }

  self = Session { ..Session(fresh, @camera.window), cursor: @cursor }
  @cursor.let_go()
}

// Shows the world at one of the timeline's positions.
pub fn Session.go_to(edit self, position: Size) {
  @history.go_to(position, edit @world)
  @halt()
}

pub fn Session.run_again(edit self, row: Size) {
  @history.run_again(row, edit @world)
  @halt()
}

fn Session.halt(edit self) {
  @is_paused = true
  @pointer.let_go()
  @cursor.let_go()
}

fn Session.step(edit self) {
  @world.step()
  @history.note_tick(@world)
}

// Returns true if it has paused, because a second or later try has just ended.
pub fn Session.advance(edit self, seconds: F32) -> ignorable Bool {
  var has_paused = false
  was_at = following.place(self)
  if not @is_paused { @between += seconds * F32(@speed.times) / tick_seconds }
  while @between >= 1 {
    // A brush that's held still goes on keeping ants away.
    for at in @brushes() { meddling.pull(edit self, :brush, at, at) }
    @step()
    @between -= 1
    if @has_just_ended_a_later_try() { (has_paused, @is_paused, @between) = (true, true, 0) }
  }

  gaze.advance(edit self, was_at, seconds)
  has_paused
}

fn Session.has_just_ended_a_later_try(self) -> Bool {
  @world.record.current.ended == @world.now
    and @history.logbook.rows.first() is some(current)
    and current.nth > 1
}

// The pointer and the cursor may each hold one.
pub fn Session.brushes(self) -> List<Vec2> {
  var places = List<Vec2>()
  if @pointer.grip is some(:brush) and @pointer.point is some(point) {
    places.push(@camera.to_world(point))
  }

  if @cursor.grip is some(:brush) { places.push(@cursor.place(@camera)) }
  places
}
