// The mouse or the fingers that are on the sand, and what their presses come to. Times are in
// milliseconds.
import shading { Vec2, vec2 }
import extra/gestures { Motion, Pointers }
import ./fingers { Fingers }
import ./gaze
import ./meddling { Grip, Refusal }
import ./session { Session }

// A second finger that lands this soon after the first makes the whole touch a pinch.
const pinch_delay = 300.0

// A straight part of a drag. It's in the world's units, so it stays put if the view moves on.
data Leg { grip: Grip, from: Vec2, to: Vec2 }

// A lone finger is `undecided` for `pinch_delay`, and the legs of its stroke are held back.
type Intent = undecided(landed: F64, legs: List<Leg>) | drag | move_view

// A pinch may have a finger on the card or the controls. `landed_off_sand` is when one came down
// there, until it's lifted.
pub type Hand {
  pointers: Pointers = Pointers.new(),
  fingers: Fingers = Fingers(),
  intent: Intent = :drag,
  landed_off_sand: F64? = none,
}

pub fn Hand.new() -> Hand { Hand {} }

fn point_of(event: PointerEvent) -> Vec2 { vec2(F32(event.x), F32(event.y)) }

fn end_of(motion: Motion) -> Vec2 { vec2(F32(motion.x), F32(motion.y)) }

// A drag that has no grip yet takes hold of what's under its start.
fn leg_of(session: Session, motion: Motion, grip: Grip?) -> Leg {
  start = end_of(motion) - vec2(F32(motion.dx), F32(motion.dy))
  Leg {
    grip: grip else meddling.grip_at(session, start),
    from: session.camera.to_world(start),
    to: session.camera.to_world(end_of(motion)),
  }
}

fn drag_along(edit session: Session, leg: Leg) {
  session.pointer.drag(holding: leg.grip)
  meddling.pull(edit session, leg.grip, leg.from, leg.to)
}

spec fn is_untouched(before: Session, after: Session) -> Bool {
  identical(after.world, before.world) and identical(after.history, before.history)
}

// Whether the touch may yet be a pinch, or is known only to move the view.
spec fn is_harmless(hand: Hand, now: F64) -> Bool {
  match hand.intent {
    :undecided(landed, _) => now - landed <= 300.0
    :drag => false
    :move_view => true
  }
}

// This is called for each frame, since a finger that's held still sends no events.
pub fn Hand.catch_up(edit self, edit session: Session, now: F64) {
  claim if is_harmless(old self, now) {
    is_untouched(old session, session) and identical(self, old self)
  }

  if @intent is :undecided(landed, _) and now - landed > pinch_delay { @let_drag(edit session) }
}

fn Hand.let_drag(edit self, edit session: Session) {
  :undecided(_, legs) = copy @intent else return
  @intent = :drag
  for leg in legs { drag_along(edit session, leg) }
}

pub fn Hand.press(edit self, edit session: Session, event: PointerEvent) {
  claim if is_harmless(old self, event.time_stamp) { is_untouched(old session, session) }
  claim if is_harmless(old self, event.time_stamp) and @pointers.count() > 1 {
    @intent is :move_view
  }

  // No finger drags as soon as it lands.
  claim if event.touch and @pointers.count() == 1 {
    @intent is :move_view or identical(@intent, :undecided(event.time_stamp, []))
  }

  @pointers.press(event)
  @fingers.land(event.id, point_of(event))
  if @pointers.count() > 1 { return @join(edit session, event.time_stamp) }

  is_second =
    event.touch and @landed_off_sand is some(first) and event.time_stamp - first <= pinch_delay
  @intent = if is_second or event.button != 0 or event.shift {
    :move_view
  } else if event.touch {
    :undecided(event.time_stamp, [])
  } else {
    :drag
  }
}

// Another finger has landed.
fn Hand.join(edit self, edit session: Session, now: F64) {
  @catch_up(edit session, now)
  if @intent is :undecided(_, _) { @intent = :move_view }
}

pub fn Hand.press_off_sand(edit self, edit session: Session, event: PointerEvent) {
  claim if is_harmless(old self, event.time_stamp) {
    is_untouched(old session, session) and (not event.touch or @intent is :move_view)
  }

  if not event.touch { return }
  @landed_off_sand = event.time_stamp
  @join(edit session, event.time_stamp)
}

pub fn Hand.lift_off_sand(edit self) { @landed_off_sand = none }

pub fn Hand.move(edit self, edit session: Session, event: PointerEvent) {
  claim if is_harmless(old self, event.time_stamp) {
    is_untouched(old session, session) and is_harmless(self, event.time_stamp)
  }

  claim if old @intent is :move_view { @intent is :move_view }

  @catch_up(edit session, event.time_stamp)
  session.pointer.move_to(point_of(event))
  @fingers.slide(event.id, point_of(event))
  motion = @pointers.move(event) else return
  if motion.pointer_count > 1 { @intent = :move_view }
  match edit @intent {
    :undecided(_, legs) => legs.push(leg_of(session, motion, legs.last()?.grip))
    :drag => drag_along(edit session, leg_of(session, motion, session.pointer.grip))
    :move_view => {
      session.pointer.drag(holding: none)
      if event.touch {
        return gaze.move_view(edit session, motion, is_pan: @fingers.is_pan())
      }

      // If a finger has joined the mouse, this is the point between them.
      session.pointer.move_to(end_of(motion))
      gaze.move_view(edit session, motion)
    }
  }
}

pub fn Hand.lift(edit self, edit session: Session, event: PointerEvent) -> Refusal? {
  claim if old @intent is :move_view {
    @intent is :move_view and is_untouched(old session, session)
  }

  @let_drag(edit session)
  @fingers.leave(event.id)
  is_tap = @pointers.lift(event) and @intent is :drag
  if @pointers.count() == 0 { session.pointer.let_go() }
  if is_tap { meddling.tap(edit session, point_of(event)) } else { none }
}

// A stroke that the browser takes away while it's held back never shows.
pub fn Hand.cancel(edit self, edit session: Session, event: PointerEvent) {
  claim is_untouched(old session, session)
  claim if old @intent is :move_view { @intent is :move_view }

  @pointers.cancel(event)
  @fingers.leave(event.id)
  session.pointer.let_go()
  if @intent is :undecided(_, _) { @intent = :drag }
}
