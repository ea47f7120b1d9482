// What the views ask of the page's state, and the messages that say why nothing has happened.
part of state

// ## The buttons and the sliders, and their keys

pub fn toggle_pause() { @current.is_paused = not @current.is_paused }

pub fn set_speed(speed: Speed) { (@current.speed, @current.is_paused) = (speed, false) }

pub fn set_quorum(helpers: Int) { @current.world.temperament.quorum = Size(helpers) }

pub fn set_patience(seconds: Int) { @current.world.temperament.patience = ticks(F32(seconds)) }

pub fn set_windy(is_windy: Bool) { @current.world.is_windy = is_windy }

pub fn put_pebbles_back() { meddling.put_pebbles_back(edit @current) }

pub fn gust() {
  if not meddling.gust(edit @current) {
    toasts.show("There's no crowded nest with a roof to blow off.")
  }
}

pub fn watch_a_lesson() {
  if not following.watch_a_lesson(edit @current) {
    toasts.show("Nobody is out just now. Lift a roof first.")
  }
}

pub fn stop_following() { following.stop(edit @current) }

pub fn separate() {
  if not meddling.separate_followed(edit @current) {
    toasts.show("There's no pair together to separate.")
  }
}

pub fn switch_pair() {
  if not meddling.switch_followed(edit @current) { toasts.show("There's no pair to switch.") }
}

pub fn move_view(motion: Motion) { gaze.move_view(edit @current, motion) }

// ## The mouse and fingers

pub fn press(event: PointerEvent) { @hand.press(edit @current, event) }

pub fn slide(event: PointerEvent) { @hand.move(edit @current, event) }

pub fn lift(event: PointerEvent) { explain(@hand.lift(edit @current, event)) }

pub fn cancel(event: PointerEvent) { @hand.cancel(edit @current, event) }

pub fn leave_sand() { @current.pointer.leave() }

pub fn press_off_sand(event: PointerEvent) { @hand.press_off_sand(edit @current, event) }

pub fn lift_off_sand() { @hand.lift_off_sand() }

fn explain(refusal: Refusal?) {
  if refusal is some(:last_roof) {
    toasts.show("That's the last roof. The ants need somewhere to go.")
  }
}

// ## The keyboard's cursor

pub fn push_cursor(event: KeyEvent, way: Vec2) {
  if not event.repeat {
    cursor.start_pushing(edit @current, event.code, way, event.time_stamp)
  }
}

pub fn release_key(event: KeyEvent) {
  cursor.stop_pushing(edit @current, event.code, event.time_stamp)
}

// A key that's let go in another window is never reported.
task release_keys {
  loop {
    await Window.wait_for(["blur"])
    @current.cursor.release_keys()
  }
}

pub fn tap_at_cursor() { explain(cursor.tap(edit @current)) }

pub fn toggle_cursor_drag() { cursor.toggle_drag(edit @current) }
