// Where the mouse or the latest finger is, and what it holds. `Hand` works that out from their
// events.
import shading { Vec2 }
import ./meddling { Grip }

// `point` is in CSS pixels.
pub type Pointer {
  pub readonly point: Vec2? = none,
  pub readonly grip: Grip? = none,
  is_dragging: Bool = false,
}

pub fn Pointer.new() -> Pointer { Pointer {} }

pub fn Pointer.move_to(edit self, point: Vec2) { @point = point }

pub fn Pointer.leave(edit self) { @point = none }

// A drag needn't hold anything on the sand.
pub fn Pointer.drag(edit self, holding: Grip?) { (@grip, @is_dragging) = (holding, true) }

pub fn Pointer.let_go(edit self) { (@grip, @is_dragging) = (none, false) }

// Unless it's dragging, it's forgotten until it next moves, so that the hint is the cursor's.
pub fn Pointer.give_way(edit self) {
  if not @is_dragging { @leave() }
}
