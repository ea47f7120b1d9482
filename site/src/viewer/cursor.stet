// The keyboard's cursor: how held keys move it, and how it taps and drags.
import shading { Vec2 }
import extra/gestures { Motion }
import ./camera { Camera }
import ./gaze
import ./meddling { Grip, Refusal }
import ./session { Session }

// Its middle keeps this many pixels from the window's edge.
const inset: F32 = 8

// A key that's held does nothing for a moment, so that a press is just one step, and then gathers
// speed.
const delay_seconds: F32 = 0.15
const gathering_seconds: F32 = 0.6
const crossing_seconds: F32 = 5

// A key that has been held since a time in milliseconds, and how much of the window it has crossed.
data Push { key: Text, way: Vec2, since: F64, crossed: F32 = 0 }

// `offset` is in CSS pixels from the middle of the window. It has its own grip, so a pointer can't
// disturb its drag.
pub type Cursor {
  offset: Vec2 = Vec2.zero(),
  is_shown: Bool = false,
  pub readonly grip: Grip? = none,
  pushes: List<Push> = [],
}

pub fn Cursor.new() -> Cursor { Cursor {} }

// In CSS pixels, like the pointer's.
fn Cursor.point(self, camera: Camera) -> Vec2 { camera.window / 2 + @offset }

pub fn Cursor.shown_point(self, camera: Camera) -> Vec2? {
  if @is_shown { @point(camera) } else { none }
}

// In the world's units.
pub fn Cursor.place(self, camera: Camera) -> Vec2 { camera.to_world(@point(camera)) }

pub fn Cursor.let_go(edit self) { @grip = none }

// ## What its keys do

// The first step is two pixels, or half a unit if that's less, which can tell one ant from another.
pub fn start_pushing(edit session: Session, key: Str, way: Vec2, now: F64) {
  take_up(edit session)
  session.cursor.hold_key(key, way, now)
  move_by(edit session, way * min(2, session.camera.scale() / 2))
}

pub fn stop_pushing(edit session: Session, key: Str, now: F64) {
  steer(edit session, now)
  session.cursor.release_key(key)
}

pub fn tap(edit session: Session) -> Refusal? {
  take_up(edit session)
  point = session.cursor.point(session.camera)
  meddling.tap(edit session, point)
}

// Takes hold of a pebble or the brush, or lets go of it.
pub fn toggle_drag(edit session: Session) {
  take_up(edit session)
  point = session.cursor.point(session.camera)
  session.cursor.grip = if session.cursor.grip is none {
    meddling.grip_at(session, point)
  } else {
    none
  }

  move_by(edit session, Vec2.zero())
}

fn take_up(edit session: Session) {
  session.cursor.is_shown = true
  session.pointer.give_way()
}

// This is called for each frame, even while the world is paused.
pub fn steer(edit session: Session, now: F64) {
  // The window may have shrunk.
  _ = session.cursor.shift_within(session.camera.window, Vec2.zero())
  shift = session.cursor.take_shift(session.camera.window, now)

  // A pebble stays with the cursor while the view moves under it.
  if shift != Vec2.zero() or session.cursor.grip is some(:pebble(_, _)) {
    move_by(edit session, shift)
  }
}

// At the window's edge, the view moves in its place.
fn move_by(edit session: Session, shift: Vec2) {
  from = session.cursor.place(session.camera)
  beyond = session.cursor.shift_within(session.camera.window, shift)
  if beyond != Vec2.zero() {
    gaze.move_view(edit session, Motion { x: 0.0, y: 0.0, dx: F64(-beyond.x), dy: F64(-beyond.y) })
  }

  if session.cursor.grip is some(grip) {
    meddling.pull(edit session, grip, from, session.cursor.place(session.camera))
  }
}

// ## How far held keys move it

fn Cursor.hold_key(edit self, key: Str, way: Vec2, now: F64) {
  @release_key(key)
  @pushes.push(Push { key, way, since: now })
}

fn Cursor.release_key(edit self, key: Str) { @pushes.retain(push => push.key != key) }

pub fn Cursor.release_keys(edit self) { @pushes.clear() }

// How far the held keys have pushed it since this was last asked. It goes by the keys' own times,
// so slow frames don't change its speed.
fn Cursor.take_shift(edit self, window: Vec2, now: F64) -> Vec2 {
  var shift = Vec2.zero()
  for edit push in @pushes {
    crossed = max(share_crossed(F32((now - push.since) / 1000.0)), push.crossed)
    shift += push.way * ((crossed - push.crossed) * max(window.x, window.y))
    push.crossed = crossed
  }

  shift
}

fn share_crossed(held_seconds: F32) -> F32 {
  moving = max(held_seconds - delay_seconds, 0)
  gathering = min(moving, gathering_seconds)
  at_full_speed = moving - gathering + gathering * gathering / gathering_seconds / 2
  at_full_speed / (crossing_seconds - delay_seconds - gathering_seconds / 2)
}

expect share_crossed(0.1) == 0 and (share_crossed(5) - 1).abs() < 0.001

// Returns the part of the shift that would have taken it out of view.
fn Cursor.shift_within(edit self, window: Vec2, shift: Vec2) -> Vec2 {
  (wanted, reach) = (@offset + shift, (window / 2 - inset).max(Vec2.zero()))
  @offset = wanted.min(reach).max(reach * -1)
  wanted - @offset
}
