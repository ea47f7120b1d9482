// What the viewer can do with whatever is under the pointer, or the keyboard's cursor.
import ./picking
import ./session { Session }

pub table Hint | cursor: Literal | text: Str {
  anything     | "crosshair"     | "Brush across a pair to separate them. Drag a pebble, or tap a roof or an ant."
  brush        | "crosshair"     | "A leader waits until her patience runs out. A dropped passenger is lost."
  pebble       | "grab"          | "Nudge this pebble to bend the routes that pass it, or take it away to break them."
  roof         | "pointer"       | "Tap to lift this roof."
  open_nest    | "pointer"       | "Tap to put the roof back."
}

// It's for the pointer or the cursor, whichever was used last.
pub fn hint_for(session: Session) -> Hint {
  held = if session.pointer.point is none { session.cursor.grip } else { session.pointer.grip }
  if held is some(:brush) { return :brush }
  if held is some(:pebble(_, _)) { return :pebble }

  point =
    session.pointer.point else session.cursor.shown_point(session.camera) else return :anything
  match picking.target_at(session.world, session.camera, point) {
    :sand => :anything
    :pebble(_) => :pebble
    :nest(id) => if session.world.terrain.nest(id).has_roof { :roof } else { :open_nest }
  }
}
