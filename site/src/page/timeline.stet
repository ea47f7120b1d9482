// The slider that goes back in the latest move.
import /site/src/viewer/report
import ./keys
import ./state

live position: Int = state.current.history.position()
live present: Int = state.current.history.present_position()
live name: Text? = state.current.history.logbook.rows.first().map(row => report.name_of(row))
live time = report.minutes_and_seconds(state.current.world.move_time())

pub view Timeline() {
  live is_present = @position == @present

  // A slider sends no input when it's left where it is, but choosing the present still pauses.
  <label class="timeline">
    if @name is some(name) {
      <span>"Move {name}, {if @is_present { "now" } else { "back" }} at " <b>{@time}</b></span>
    } else {
      <span>"No move yet"</span>
    }
    <input
      type="range"
      id="timeline"
      aria-label="Timeline"
      aria-valuetext={
        if @name is none {
          "No move yet"
        } else if @is_present {
          "{@time}, the present"
        } else {
          @time
        }
      }
      min="0"
      max={@present}
      value={@position}
      disabled={@name is none}
      on.input={state.go_to(value)}
      on.pointerdown={if @name is not none { state.go_to(@position) }}
      on.keydown={keys.keep_arrows(event)}
      on.keydown.end={state.go_to(@present)}
    />
  </label>
}
