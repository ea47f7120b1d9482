// The keyboard's cursor, and how held keys move it.
import shading { Vec2 }
import ./meddling { Grip }

// Its middle keeps this many pixels from the window's edge.
const inset: F32 = 8

// A key that's held does nothing for a moment, so that a press is just one step, and then gathers
// speed.
const delay_seconds: F32 = 0.15
const gathering_seconds: F32 = 0.6
const crossing_seconds: F32 = 5

// A key that has been held since a time in milliseconds, and how much of the window it has crossed.
data Push { key: Text, way: Vec2, since: F64, crossed: F32 = 0 }

// `offset` is in CSS pixels from the middle of the window. It has its own grip, so a pointer can't
// disturb its drag.
pub data Cursor {
  offset: Vec2 = Vec2.zero(),
  is_shown: Bool = false,
  grip: Grip? = none,
  pushes: List<Push> = [],
}

pub fn Cursor.hold_key(edit self, key: Str, way: Vec2, now: F64) {
  @release_key(key)
  @pushes.push(Push { key, way, since: now })
}

pub fn Cursor.release_key(edit self, key: Str) { @pushes.retain(push => push.key != key) }

pub fn Cursor.release_keys(edit self) { @pushes.clear() }

// How far the held keys have pushed it since this was last asked. It goes by the keys' own times,
// so slow frames don't change its speed.
pub fn Cursor.take_shift(edit self, window: Vec2, now: F64) -> Vec2 {
  var shift = Vec2.zero()
  for edit push in @pushes {
    crossed = max(share_crossed(F32((now - push.since) / 1000.0)), push.crossed)
    shift += push.way * ((crossed - push.crossed) * max(window.x, window.y))
    push.crossed = crossed
  }

  shift
}

fn share_crossed(held_seconds: F32) -> F32 {
  moving = max(held_seconds - delay_seconds, 0)
  gathering = min(moving, gathering_seconds)
  at_full_speed = moving - gathering + gathering * gathering / gathering_seconds / 2
  at_full_speed / (crossing_seconds - delay_seconds - gathering_seconds / 2)
}

expect share_crossed(0.1) == 0 and (share_crossed(5) - 1).abs() < 0.001

// Returns the part of the shift that would have taken it out of view.
pub fn Cursor.shift_within(edit self, window: Vec2, shift: Vec2) -> Vec2 {
  (wanted, reach) = (@offset + shift, (window / 2 - inset).max(Vec2.zero()))
  @offset = wanted.min(reach).max(reach * -1)
  wanted - @offset
}
