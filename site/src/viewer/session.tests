import /site/src/sim/places { old_oak }
import /site/src/sim/world { moving_world }
import ./report { rows_of }

// One of the world's units is two pixels in this window.
pub const window = vec2(728, 440)

pub fn session_on(world: World) -> Session { Session(world, window) }

// The opening screen, paused before anything has moved.
pub fn open_session() -> Session { Session { ..Session.opening(window), is_paused: true } }

pub fn opening_world() -> World { open_session().world }

pub fn play_ticks(edit session: Session, count: Int) {
  session.is_paused = false
  for _ in 0..count { session.advance(tick_seconds) }
  session.is_paused = true
}

pub fn play_for(edit session: Session, seconds: Int) { play_ticks(edit session, seconds * 30) }

pub fn play_to_end(edit session: Session) {
  session.is_paused = false
  while session.world.record.current.ended is none { session.advance(tick_seconds) }
}

// Each of the notebook's rows, with its carrying slider's settings and whether the viewer meddled.
pub fn summary(session: Session) -> List<Text> {
  rows_of(session.history.logbook).map(row => "{row.name}: {row.time}, {row.quorum}, {row.meddled}")
}

pub fn pixel_at(at: Vec2) -> Vec2 { window / 2 + at * 2 }

pub fn stroke(from: Vec2, to: Vec2, fingers: Size = 1) -> Motion {
  (end, moved) = (pixel_at(to), (to - from) * 2)
  Motion {
    x: F64(end.x),
    y: F64(end.y),
    dx: F64(moved.x),
    dy: F64(moved.y),
    pointer_count: fingers,
  }
}

test "a drag that begins on a pebble moves it, and sweeps nobody" {
  var session = session_on(moving_world(seconds: 5))
  from = session.world.terrain.pebbles.all[3].at + vec2(1, 0)
  session.drag(stroke(from, old_oak), moves_view: false)
  session.drag(stroke(old_oak, vec2(21, 30)), moves_view: false)
  expect (session.world.terrain.pebbles.all[3].at - vec2(20, 30)).length() < 0.01
  expect session.world.bodies.all(one => one.tumble is none)
}

test "one finger sweeps the ants, but two move the view" {
  var session = session_on(moving_world(seconds: 5))
  fingers = each(1, 2)
  session.drag(stroke(vec2(-140, 10), vec2(-120, 10), fingers), moves_view: false)
  expect session.world.bodies.any(one => one.tumble is not none) == (fingers == 1)
}

test "a brush that's held still keeps ants off its spot, until it's let go" {
  var session = session_on(moving_world(seconds: 5))
  session.drag(stroke(old_oak, old_oak), moves_view: false)
  for _ in 0..300 { session.advance(1.0 / 30.0) }
  expect not session.world.bodies.any(one => one.is_near(old_oak, 4))

  session.grip = none
  for _ in 0..300 { session.advance(1.0 / 30.0) }
  expect session.world.bodies.count(one => one.is_near(old_oak, 4)) > 10
}

pub fn drag(edit session: Session, from: Vec2, to: Vec2) {
  session.drag(stroke(from, to), moves_view: false)
  session.grip = none
}
