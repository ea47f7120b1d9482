// The mouse or the fingers that are on the sand, and what their presses come to.
import shading { Vec2, vec2 }
import extra/gestures { Pointers }
import ./session { Refusal, Session }

pub type Hand { pointers: Pointers = Pointers.new(), moves_view: Bool = false }

pub fn Hand.new() -> Hand { Hand {} }

fn point_of(event: PointerEvent) -> Vec2 { vec2(F32(event.x), F32(event.y)) }

pub fn Hand.press(edit self, event: PointerEvent) {
  @pointers.press(event)
  @moves_view = event.button != 0 or event.shift
}

pub fn Hand.move(edit self, edit session: Session, event: PointerEvent) {
  session.pointer = point_of(event)
  if @pointers.move(event) is some(motion) { session.drag(motion, @moves_view) }
}

pub fn Hand.lift(edit self, edit session: Session, event: PointerEvent) -> Refusal? {
  is_tap = @pointers.lift(event) and not @moves_view
  if @pointers.count() == 0 { session.grip = none }
  if is_tap { session.tap(point_of(event)) } else { none }
}

pub fn Hand.cancel(edit self, edit session: Session, event: PointerEvent) {
  @pointers.cancel(event)
  session.grip = none
}
