import shading { vec2 }
import /site/src/sim/world { World, hurried_world, moving_world }
import ./hand { drag_and_hold, drag_by }
import ./hints
import ./session { session_on, window }

// Holds one of the cursor's keys, with this many frames in each second.
fn hold_key(edit session: Session, way: Vec2, seconds: Int, frame_rate: Int = 20) {
  start_pushing(edit session, "key", way, 0.0)
  for frame in 0..seconds * frame_rate { steer(edit session, F64(frame * 1000 / frame_rate)) }
  stop_pushing(edit session, "key", F64(seconds * 1000))
}

pub fn put_cursor_on(edit session: Session, place: Vec2) {
  move_by(edit session, (place - session.cursor.place(session.camera)) * session.camera.scale())
}

test "the cursor goes as far at any frame rate" {
  var session = session_on(World.new(1))
  hold_key(edit session, vec2(1, 0), 2, frame_rate: each(1, 7, 144))
  expect (session.cursor.offset - vec2(249, 0)).length() < 0.1
}

test "at any zoom, the cursor gets to each corner of the sand, and is in view there" {
  var session = session_on(World.new(1))
  gaze.move_view(edit session, Motion { x: 100.0, y: 100.0, scale: each(1.0, 3.0, 12.0) })
  for way in [vec2(-1, -1), vec2(1, -1), vec2(1, 1), vec2(-1, 1)] {
    hold_key(edit session, way, 60)
    point = session.cursor.point(session.camera)
    at = session.camera.to_world(point) * way
    expect at.x >= 170 and at.y >= 98 and 0 < point.x < window.x and 0 < point.y < window.y
  }
}

test "a pebble stays with the cursor as the view moves, until the pebbles are put back" {
  var session = session_on(World.new(1))
  first = copy session.world.terrain.pebbles
  put_cursor_on(edit session, first.all[3].at)
  toggle_drag(edit session)
  put_cursor_on(edit session, Vec2.zero())
  gaze.move_view(edit session, Motion { x: 364.0, y: 220.0, dx: 80.0, scale: 4.0 })
  steer(edit session, 0.0)
  expect session.cursor.place(session.camera).x < -9
  expect (session.world.terrain.pebbles.all[3].at - session.cursor.place(session.camera)).length()
    < 0.01

  meddling.put_pebbles_back(edit session)
  hold_key(edit session, vec2(1, 0), 1)
  expect session.world.terrain.pebbles == first
}

test "the pointer and the cursor can drag at once, and each keeps what it holds" {
  var session = session_on(moving_world(seconds: 5))
  put_cursor_on(edit session, session.world.terrain.pebbles.all[3].at)
  toggle_drag(edit session)
  drag_and_hold(edit session, vec2(-140, 10), vec2(-120, 10))
  put_cursor_on(edit session, vec2(20, 30))
  expect session.brushes() == [vec2(-120, 10)]

  session.pointer.let_go()
  put_cursor_on(edit session, vec2(20, 40))
  expect (session.world.terrain.pebbles.all[3].at - vec2(20, 40)).length() < 0.01
}

type Gesture = go_to(x: i8, y: i8) | tap | press_or_lift | play(frames: u8)
type Gestures = List<Gesture> where it.size <= 16

test "whatever a pointer does, the cursor does with the same result and the same hint" (
  gestures: Gestures,
  is_zoomed: Bool,
) {
  set_time_limit(120s)
  var by_keys = session_on(hurried_world(seconds: 80))
  if is_zoomed {
    gaze.move_view(edit by_keys, Motion { x: 100.0, y: 220.0, scale: 2.0 })
  }

  take_up(edit by_keys)

  var point = window / 2, by_pointer = Session { ..by_keys, cursor: Cursor() }
  by_pointer.pointer.move_to(point)
  for gesture in gestures {
    match gesture {
      :go_to(x, y) => {
        shift = window / 2 + vec2(F32(x) * 2.5, F32(y) * 1.5) - point
        point += shift
        move_by(edit by_keys, shift)
        by_pointer.pointer.move_to(point)
        if by_pointer.pointer.grip is not none {
          motion = Motion { x: F64(point.x), y: F64(point.y), dx: F64(shift.x), dy: F64(shift.y) }
          drag_by(edit by_pointer, motion)
        }
      }
      :tap => {
        expect tap(edit by_keys) == meddling.tap(edit by_pointer, point)

        // A view that moved by itself would carry the cursor's pebble along a move sooner.
        (by_keys.gaze, by_pointer.gaze) = (:free, :free)
      }
      :press_or_lift => {
        toggle_drag(edit by_keys)
        if by_pointer.pointer.grip is none {
          drag_by(edit by_pointer, Motion { x: F64(point.x), y: F64(point.y) })
        } else {
          by_pointer.pointer.let_go()
        }
      }
      :play(frames) => for _ in 0..frames % 20 {
        by_keys.advance(0.05)
        steer(edit by_keys, 0.0)
        by_pointer.advance(0.05)
      }
    }

    expect by_keys.world == by_pointer.world and by_keys.followed == by_pointer.followed
    expect hints.hint_for(by_keys) == hints.hint_for(by_pointer)
  }
}
