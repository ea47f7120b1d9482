// The canvas, and what lies on it.
import browser
import extra/gestures { Motion }
import extra/zoomable/buttons { Buttons }
import /site/src/viewer/camera { most_zoom }
import /site/src/viewer/hints
import ./frames
import ./state

fn zoom_by(scale: F64) {
  middle = state.current.camera.window / 2
  state.move_view(Motion { x: F64(middle.x), y: F64(middle.y), scale })
}

pub view Stage(children: view()) {
  live zoom = state.current.camera.zoom
  live hint = hints.hint_for(state.current)
  live cursor_point = state.current.cursor.shown_point(state.current.camera)

  <div class="stage">
    <canvas
      role="img"
      style.cursor={@hint.cursor}
      aria-label="Ants moving between three nests on a patch of sand, over a colored family tree of their routes"
      on.mount={frames.draw_on(element)}
      on.pointerdown={
        // The rest of the page would take it for a press off the sand.
        event.stop_propagation()
        state.press(event)
      }
      on.pointermove={state.slide(event)}
      on.pointerup={state.lift(event)}
      on.pointercancel={state.cancel(event)}
      on.pointerleave={state.leave_sand()}
      on.contextmenu={event.prevent_default()}
      on.wheel={
        event.prevent_default()
        state.move_view(gestures.wheel(event, always_zooms: true))
      }
    ></canvas>
    children()
    <Buttons can_zoom_in={@zoom < most_zoom} can_zoom_out={@zoom > 1.01} on.zoom={zoom_by(value)}/>
    if frames.has_gpu == false {
      <p role="alert">"This page needs WebGPU."</p>
    } else {
      <p class="hint">{@hint.text}</p>
    }
    if @cursor_point is some(point) {
      // Only a popover can be drawn over a message, and it has to be its parent's only child.
      <div>
        <div
          popover="manual"
          on.mount={Window.show_above_modals(element)}
          class="cursor"
          class.dragging={state.current.cursor.grip is not none}
          style.margin-left="{point.x}px"
          style.margin-top="{point.y}px"
        ></div>
      </div>
    }
  </div>
}
