// Who moves the view: the viewer, or the camera by itself.
import shading { Vec2 }
import extra/gestures { Motion }
import ./following
import ./session { Session }

// The camera is left to the viewer, or keeps up with the ant that's followed, or shows everything.
pub type Gaze = free | tracking(zoom: F32) | overview

// Zooming goes on tracking an ant, but panning takes the camera back. A key, a wheel or a mouse
// does just one of the two. Fingers do some of each at once, so for them the caller says `is_pan`.
pub fn move_view(edit session: Session, motion: Motion, is_pan: Bool? = none) {
  claim identical(session, Session { ..old session, camera: session.camera, gaze: session.gaze })

  session.camera.move_by(motion)
  pans = is_pan else (motion.scale == 1.0)
  session.gaze = if session.gaze is :tracking(_) and not pans {
    :tracking(session.camera.zoom)
  } else {
    :free
  }
}

// Moves the camera on by a frame, at whose start the ant who's followed `was_at` that place.
pub fn advance(edit session: Session, was_at: Vec2?, seconds: F32) {
  match (session.gaze, was_at, following.place(session)) {
    (:overview, _, _) => session.camera.glide(Vec2.zero(), 1, seconds)
    (:tracking(zoom), some(from), some(to)) =>
      session.camera.keep_up(from, to, zoom, seconds, speed: F32(session.speed.times))
    else => if session.followed is none { session.camera.settle(seconds) }
  }
}
