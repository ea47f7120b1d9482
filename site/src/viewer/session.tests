// Helpers for tests that play a session with no page.
import shading { vec2 }
import ./report { rows_of }

// One of the world's units is two pixels in this window.
pub const window = vec2(728, 440)

pub fn session_on(world: World) -> Session { Session(world, window) }

// The opening screen, paused before anything has moved.
pub fn open_session() -> Session { Session { ..Session.opening(window), is_paused: true } }

pub fn opening_world() -> World { open_session().world }

pub fn play_ticks(edit session: Session, count: Int) {
  session.is_paused = false
  for _ in 0..count { session.advance(tick_seconds) }
  session.is_paused = true
}

pub fn play_for(edit session: Session, seconds: Int) { play_ticks(edit session, seconds * 30) }

pub fn play_to_end(edit session: Session) {
  session.is_paused = false
  while session.world.record.current.ended is none { session.advance(tick_seconds) }
}

// Each of the notebook's rows, with its carrying slider's settings and whether the viewer meddled.
pub fn summary(session: Session) -> List<Text> {
  rows_of(session.history.logbook).map(row => "{row.name}: {row.time}, {row.quorum}, {row.meddled}")
}

pub fn pixel_at(at: Vec2) -> Vec2 { window / 2 + at * 2 }
