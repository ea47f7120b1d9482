// The page's state. Only this module can change it, so the views' commands are a part of it.
import shading { Vec2, vec2 }
import extra/gestures { Motion }
import widgets/toasts
import /site/src/sim/body { ticks }
import /site/src/viewer/cover { Cover }
import /site/src/viewer/cursor
import /site/src/viewer/following
import /site/src/viewer/gaze
import /site/src/viewer/hand { Hand }
import /site/src/viewer/meddling { Refusal }
import /site/src/viewer/report
import /site/src/viewer/session { Session, Speed }

part commands

pub var current = first_session()
var hand = Hand()

// A tree's revision says nothing about another world's, so each jump to one is counted.
pub var jumps = 0

fn first_session() -> Session {
  (width, height) = Window.size()
  Session.opening(vec2(F32(width), F32(height)))
}

// Runs the world on by one frame, which came at `now`, in milliseconds.
pub fn advance(now: F64, seconds: F32) {
  @hand.catch_up(edit @current, now)
  if @current.advance(seconds) {
    toasts.show(report.ending_of(@current.history.logbook.rows[0]))
  }
}

// Takes in the canvas's size and what lies over it, and then moves the cursor within it.
pub fn fit_view(window: Vec2, covered: Cover, now: F64) {
  (@current.camera.window, @current.camera.cover) = (window, covered)
  cursor.steer(edit @current, now)
}

pub fn go_to(position: Int) {
  @current.go_to(Size(position))
  note_jump_to_stop()
}

pub fn run_again(row: Int) {
  @current.run_again(Size(row))
  note_jump_to_stop()
}

// A pointer that's still down would take hold again as soon as it moved, and so change the world of
// the stop that was just chosen.
fn note_jump_to_stop() {
  @jumps += 1
  @hand = Hand()
}

// New sand has no stop to spoil, so a pointer that's still down is left to drag on.
pub fn start_over() {
  @current.start_over(seed: u32(Random.below(1_000_000)))
  @jumps += 1
}
