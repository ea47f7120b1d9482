// The keyboard's shortcuts.
import shading { vec2 }
import extra/gestures
import widgets/shortcuts { Command }
import ./state

pub type Action =
  | pause
  | change_speed
  | watch
  | separate
  | switch_pair
  | stop_following
  | gust
  | up
  | left
  | down
  | right
  | tap
  | drag

pub const commands: List<Command<Action>> = [
  Command { id: :pause, label: "Pause or play", keys: "p" },
  Command { id: :change_speed, label: "Change the speed", keys: "f" },
  Command { id: :watch, label: "Watch a lesson", keys: "w" },
  Command { id: :separate, label: "Separate the pair that you're watching", keys: "s" },
  Command { id: :switch_pair, label: "Switch that pair between teaching and carrying", keys: "c" },
  Command { id: :stop_following, label: "Stop following", keys: "escape" },
  Command { id: :gust, label: "Blow the roofs off", keys: "g" },
  Command { id: :up, label: "Move the cursor up", keys: "i" },
  Command { id: :left, label: "Move the cursor left", keys: "j" },
  Command { id: :down, label: "Move the cursor down", keys: "k" },
  Command { id: :right, label: "Move the cursor right", keys: "l" },
  Command { id: :tap, label: "Tap at the cursor", keys: "t" },
  Command { id: :drag, label: "Drag from the cursor, or let go", keys: "d" },
]

var listener = shortcuts.Listener()

pub fn press(event: KeyEvent) {
  window = state.current.camera.window

  // gestures.key would leave these keys to a button that has the focus, which has no use for them.
  on_page = KeyEvent { ..event, target_is_self: true }
  if gestures.key(on_page, F64(window.x), F64(window.y)) is some(motion) {
    return state.move_view(motion)
  }

  chosen = @listener.press(event, commands) else return
  match chosen {
    :pause => state.toggle_pause()
    :change_speed => state.set_speed(state.current.speed.next())
    :watch => state.watch_a_lesson()
    :separate => state.separate()
    :switch_pair => if not event.repeat { state.switch_pair() }
    :stop_following => state.stop_following()
    :gust => state.gust()
    :up => state.push_cursor(event, vec2(0, -1))
    :left => state.push_cursor(event, vec2(-1, 0))
    :down => state.push_cursor(event, vec2(0, 1))
    :right => state.push_cursor(event, vec2(1, 0))
    :tap => if not event.repeat { state.tap_at_cursor() }
    :drag => if not event.repeat { state.toggle_cursor_drag() }
  }
}

// A slider needs the arrows for itself, so they mustn't reach the page.
pub fn keep_arrows(event: KeyEvent) {
  if event.key.starts_with("Arrow") { event.stop_propagation() }
}
