// The buttons and sliders along the bottom.
import icons { Icon }
import /site/src/rules/units { ticks_per_second }
import /site/src/sim/world { least_patience_seconds }
import /site/src/viewer/session { Speed }
import ./keys
import ./state
import ./timeline { Timeline }

live quorum: Int = state.current.world.temperament.quorum
live patience_seconds: Int = state.current.world.temperament.patience / ticks_per_second

pub view Controls(on.notebook) {
  live is_paused = state.current.is_paused
  live speed = state.current.speed

  <footer class="controls">
    <div class="row">
      <button
        class="ghost icon"
        aria-label={if @is_paused { "Play" } else { "Pause" }}
        on.click={state.toggle_pause()}
      >
        <Icon name={if @is_paused { icons.play } else { icons.pause }}/>
      </button>
      <div class="segmented" role="group" aria-label="Speed">
        for choice in Speed.all {
          <button aria-pressed={choice == @speed} on.click={state.set_speed(choice)}>
            "{choice.times}×"
          </button>
        }
      </div>
      <button class="primary" aria-label="Watch a lesson" on.click={state.watch_a_lesson()}>
        <Icon name={icons.eye}/><span>"Watch" <span class="wide-only">" a lesson"</span></span>
      </button>
      <button class="ghost" aria-label="Gust" on.click={state.gust()}>
        <Icon name={icons.wind}/><span class="wide-only">"Gust"</span>
      </button>
      <button class="ghost" aria-label="Notebook" on.click={on.notebook()}>
        <Icon name={icons.book_open}/><span class="wide-only">"Notebook"</span>
      </button>
    </div>
    <div class="sliders">
      <label>
        <span>"Carry after meeting " <b>{@quorum.with_noun("helper", "helpers")}</b></span>
        <input
          type="range"
          id="quorum"
          min="0"
          max="30"
          value={@quorum}
          on.input={state.set_quorum(value)}
          on.keydown={keys.keep_arrows(event)}
        />
      </label>
      <label>
        <span>"Wait for a pupil for " <b>"{@patience_seconds} s"</b></span>
        <input
          type="range"
          id="patience"
          min="{least_patience_seconds}"
          max="15"
          value={@patience_seconds}
          on.input={state.set_patience(value)}
          on.keydown={keys.keep_arrows(event)}
        />
      </label>
    </div>
    <Timeline/>
  </footer>
}
