import /site/src/sim/places { old_oak }
import /site/src/sim/world { hurried_world, moving_world }
import ./hints
import ./report { rows_of }

// One of the world's units is two pixels in this window.
const window = vec2(728, 440)

pub fn session_on(world: World) -> Session { Session(world, window) }

// The opening screen, paused before anything has moved.
pub fn open_session() -> Session { Session { ..Session.opening(window), is_paused: true } }

pub fn opening_world() -> World { open_session().world }

pub fn play_ticks(edit session: Session, count: Int) {
  session.is_paused = false
  for _ in 0..count { session.advance(tick_seconds) }
  session.is_paused = true
}

pub fn play_for(edit session: Session, seconds: Int) { play_ticks(edit session, seconds * 30) }

pub fn play_to_end(edit session: Session) {
  session.is_paused = false
  while session.world.record.current.ended is none { session.advance(tick_seconds) }
}

// Each of the notebook's rows, with its carrying slider's settings and whether the viewer meddled.
pub fn summary(session: Session) -> List<Text> {
  rows_of(session.history.logbook).map(row => "{row.name}: {row.time}, {row.quorum}, {row.meddled}")
}

pub fn pixel_at(at: Vec2) -> Vec2 { window / 2 + at * 2 }

fn stroke(from: Vec2, to: Vec2, fingers: Size = 1) -> Motion {
  (end, moved) = (pixel_at(to), (to - from) * 2)
  Motion {
    x: F64(end.x),
    y: F64(end.y),
    dx: F64(moved.x),
    dy: F64(moved.y),
    pointer_count: fingers,
  }
}

test "a drag that begins on a pebble moves it, and sweeps nobody" {
  var session = session_on(moving_world(seconds: 5))
  from = session.world.terrain.pebbles.all[3].at + vec2(1, 0)
  session.drag(stroke(from, old_oak), moves_view: false)
  session.drag(stroke(old_oak, vec2(21, 30)), moves_view: false)
  expect (session.world.terrain.pebbles.all[3].at - vec2(20, 30)).length() < 0.01
  expect session.world.bodies.all(one => one.tumble is none)
}

test "one finger sweeps the ants, but two move the view" {
  var session = session_on(moving_world(seconds: 5))
  fingers = each(1, 2)
  session.drag(stroke(vec2(-140, 10), vec2(-120, 10), fingers), moves_view: false)
  expect session.world.bodies.any(one => one.tumble is not none) == (fingers == 1)
}

test "a brush that's held still keeps ants off its spot, until it's let go" {
  var session = session_on(moving_world(seconds: 5))
  session.drag(stroke(old_oak, old_oak), moves_view: false)
  for _ in 0..300 { session.advance(1.0 / 30.0) }
  expect not session.world.bodies.any(one => one.is_near(old_oak, 4))

  session.grip = none
  for _ in 0..300 { session.advance(1.0 / 30.0) }
  expect session.world.bodies.count(one => one.is_near(old_oak, 4)) > 10
}

pub fn drag(edit session: Session, from: Vec2, to: Vec2) {
  session.drag(stroke(from, to), moves_view: false)
  session.grip = none
}

// Holds one of the cursor's keys, with this many frames in each second.
fn hold_key(edit session: Session, way: Vec2, seconds: Int, frame_rate: Int = 20) {
  session.push_cursor("key", way, 0.0)
  for frame in 0..seconds * frame_rate { session.steer_cursor(F64(frame * 1000 / frame_rate)) }
  session.stop_pushing_cursor("key", F64(seconds * 1000))
}

test "the cursor goes as far at any frame rate" {
  var session = session_on(World.new(1))
  hold_key(edit session, vec2(1, 0), 2, frame_rate: each(1, 7, 144))
  expect (session.cursor.offset - vec2(249, 0)).length() < 0.1
}

test "at any zoom, the cursor gets to each corner of the sand, and is in view there" {
  var session = session_on(World.new(1))
  gaze.move_view(edit session, Motion { x: 100.0, y: 100.0, scale: each(1.0, 3.0, 12.0) })
  for way in [vec2(-1, -1), vec2(1, -1), vec2(1, 1), vec2(-1, 1)] {
    hold_key(edit session, way, 60)
    point = session.cursor_point()
    at = session.camera.to_world(point) * way
    expect at.x >= 170 and at.y >= 98 and 0 < point.x < window.x and 0 < point.y < window.y
  }
}

pub fn put_cursor_on(edit session: Session, place: Vec2) {
  session.shift_cursor((place - session.cursor_place()) * session.camera.scale())
}

test "a pebble stays with the cursor as the view moves, until the pebbles are put back" {
  var session = session_on(World.new(1))
  first = copy session.world.terrain.pebbles
  put_cursor_on(edit session, first.all[3].at)
  session.toggle_cursor_drag()
  put_cursor_on(edit session, Vec2.zero())
  gaze.move_view(edit session, Motion { x: 364.0, y: 220.0, dx: 80.0, scale: 4.0 })
  session.steer_cursor(0.0)
  expect session.cursor_place().x < -9
  expect (session.world.terrain.pebbles.all[3].at - session.cursor_place()).length() < 0.01

  meddling.put_pebbles_back(edit session)
  hold_key(edit session, vec2(1, 0), 1)
  expect session.world.terrain.pebbles == first
}

test "the pointer and the cursor can drag at once, and each keeps what it holds" {
  var session = session_on(moving_world(seconds: 5))
  put_cursor_on(edit session, session.world.terrain.pebbles.all[3].at)
  session.toggle_cursor_drag()
  session.drag(stroke(vec2(-140, 10), vec2(-120, 10)), moves_view: false)
  put_cursor_on(edit session, vec2(20, 30))
  expect session.brushes() == [vec2(-120, 10)]

  session.grip = none
  put_cursor_on(edit session, vec2(20, 40))
  expect (session.world.terrain.pebbles.all[3].at - vec2(20, 40)).length() < 0.01
}

type Gesture = go_to(x: i8, y: i8) | tap | press_or_lift | play(frames: u8)
type Gestures = List<Gesture> where it.size <= 16

test "whatever a pointer does, the cursor does with the same result and the same hint" (
  gestures: Gestures,
  is_zoomed: Bool,
) {
  set_time_limit(120s)
  var by_keys = session_on(hurried_world(seconds: 80))
  if is_zoomed {
    gaze.move_view(edit by_keys, Motion { x: 100.0, y: 220.0, scale: 2.0 })
  }

  by_keys.use_cursor()

  var point = window / 2, by_pointer = Session { ..by_keys, pointer: point, cursor: Cursor {} }
  for gesture in gestures {
    match gesture {
      :go_to(x, y) => {
        shift = window / 2 + vec2(F32(x) * 2.5, F32(y) * 1.5) - point
        point += shift
        by_keys.shift_cursor(shift)
        by_pointer.pointer = point
        if by_pointer.grip is not none {
          motion = Motion { x: F64(point.x), y: F64(point.y), dx: F64(shift.x), dy: F64(shift.y) }
          by_pointer.drag(motion, moves_view: false)
        }
      }
      :tap => {
        expect by_keys.tap_at_cursor() == meddling.tap(edit by_pointer, point)

        // A view that moved by itself would carry the cursor's pebble along a move sooner.
        (by_keys.gaze, by_pointer.gaze) = (:free, :free)
      }
      :press_or_lift => {
        by_keys.toggle_cursor_drag()
        if by_pointer.grip is none {
          by_pointer.drag(Motion { x: F64(point.x), y: F64(point.y) }, moves_view: false)
        } else {
          by_pointer.grip = none
        }
      }
      :play(frames) => for _ in 0..frames % 20 {
        by_keys.advance(0.05)
        by_keys.steer_cursor(0.0)
        by_pointer.advance(0.05)
      }
    }

    expect by_keys.world == by_pointer.world and by_keys.followed == by_pointer.followed
    expect hints.hint_for(by_keys) == hints.hint_for(by_pointer)
  }
}
