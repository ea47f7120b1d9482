// The page's state, and the canvas that it's drawn on.
import browser
import gpu
import graphics
import page
import shading { Vec2, vec2 }
import extra/gestures { Motion }
import extra/zoomable/buttons { Buttons }
import widgets/toasts
import /site/src/draw/ink { Ink }
import /site/src/draw/scene
import /site/src/sim/body { ticks }
import /site/src/viewer/camera { most_zoom }
import /site/src/viewer/cover { Cover }
import /site/src/viewer/cursor
import /site/src/viewer/following
import /site/src/viewer/gaze
import /site/src/viewer/hand { Hand }
import /site/src/viewer/hints
import /site/src/viewer/meddling { Refusal }
import /site/src/viewer/report
import /site/src/viewer/session { Session, Speed }

pub var current = first_session()
var hand = Hand()

// A tree's revision says nothing about another world's, so each jump to one is counted.
var jumps = 0
var screen: HTMLCanvasElement? = none
var has_gpu: Bool? = none

fn first_session() -> Session {
  (width, height) = Window.size()
  Session.opening(vec2(F32(width), F32(height)))
}

// A browser may take its GPU away, as after a long sleep, and then have none for a while.
task find_gpu {
  loop {
    @has_gpu = await gpu.start()
    if @has_gpu == true {
      await gpu.lost()
      @has_gpu = none
    }

    await sleep(2s)
  }
}

// The world is kept on the CPU, so it outlives a GPU that's lost. Only the ink has to be made
// again.
task play {
  run while @has_gpu == true and @screen is some(canvas)

  var tree = Ink.of(@current.world.tree, spotlit: none), inked_at = @jumps
  var last_frame = await Window.next_frame()
  loop {
    now = await Window.next_frame()
    @hand.catch_up(edit @current, now)

    // A hidden tab gets no frames, so the gap is limited.
    if @current.advance(F32(min(now - last_frame, 100.0) / 1000.0)) {
      toasts.show(report.ending_of(@current.history.logbook.rows[0]))
    }

    last_frame = now
    if inked_at != @jumps {
      tree = Ink.of(@current.world.tree, following.spotlit_family(@current))
    }

    inked_at = @jumps
    tree.refresh(@current.world.tree, following.spotlit_family(@current))

    graphics.resize_to_display(canvas)
    @current.camera.window =
      vec2(F32(max(canvas.client_width, 1)), F32(max(canvas.client_height, 1)))
    @current.camera.cover = measure_cover() else Cover {}
    cursor.steer(edit @current, now)
    scene.draw(canvas, @current, tree)
  }
}

// It's none unless an ant's card is open.
fn measure_cover() -> Cover? {
  (card, sand) = (try page.rect(".ant-card"), try page.rect("canvas"))
  footer_top = min((try page.rect(".hint")).y, (try page.rect("[aria-label='Zoom in']")).y)
  Cover {
    card_end: vec2(F32(card.x + card.width - sand.x), F32(card.y + card.height - sand.y)),
    footer: F32(sand.y + sand.height - footer_top),
  }
}

// A key that's let go in another window is never reported.
task release_keys {
  loop {
    await Window.wait_for(["blur"])
    @current.cursor.release_keys()
  }
}

pub fn toggle_pause() { @current.is_paused = not @current.is_paused }

pub fn set_speed(speed: Speed) { (@current.speed, @current.is_paused) = (speed, false) }

pub fn set_quorum(helpers: Int) { @current.world.temperament.quorum = Size(helpers) }

pub fn set_patience(seconds: Int) { @current.world.temperament.patience = ticks(F32(seconds)) }

pub fn set_windy(is_windy: Bool) { @current.world.is_windy = is_windy }

pub fn start_over() {
  @current.start_over(seed: u32(Random.below(1_000_000)))
  @jumps += 1
}

pub fn go_to(position: Int) {
  @current.go_to(Size(position))
  note_jump()
}

pub fn run_again(row: Int) {
  @current.run_again(Size(row))
  note_jump()
}

fn note_jump() {
  @jumps += 1

  // A pointer that's still down would otherwise take hold again as soon as it moved.
  @hand = Hand()
}

pub fn put_pebbles_back() { meddling.put_pebbles_back(edit @current) }

pub fn gust() {
  if not meddling.gust(edit @current) {
    toasts.show("There's no crowded nest with a roof to blow off.")
  }
}

pub fn watch_a_lesson() {
  if not following.watch_a_lesson(edit @current) {
    toasts.show("Nobody is out just now. Lift a roof first.")
  }
}

pub fn stop_following() { following.stop(edit @current) }

pub fn separate() {
  if not meddling.separate_followed(edit @current) {
    toasts.show("There's no pair together to separate.")
  }
}

pub fn switch_pair() {
  if not meddling.switch_followed(edit @current) { toasts.show("There's no pair to switch.") }
}

pub fn move_view(motion: Motion) { gaze.move_view(edit @current, motion) }

pub fn press_off_sand(event: PointerEvent) { @hand.press_off_sand(edit @current, event) }

pub fn lift_off_sand() { @hand.lift_off_sand() }

pub fn push_cursor(event: KeyEvent, way: Vec2) {
  if not event.repeat {
    cursor.start_pushing(edit @current, event.code, way, event.time_stamp)
  }
}

pub fn release_key(event: KeyEvent) {
  cursor.stop_pushing(edit @current, event.code, event.time_stamp)
}

pub fn tap_at_cursor() { explain(cursor.tap(edit @current)) }

pub fn toggle_cursor_drag() { cursor.toggle_drag(edit @current) }

fn explain(refusal: Refusal?) {
  if refusal is some(:last_roof) {
    toasts.show("That's the last roof. The ants need somewhere to go.")
  }
}

fn zoom_by(scale: F64) {
  middle = @current.camera.window / 2
  move_view(Motion { x: F64(middle.x), y: F64(middle.y), scale })
}

pub view Stage(children: view()) {
  live zoom = @current.camera.zoom
  live hint = hints.hint_for(@current)
  live cursor_point = @current.cursor.shown_point(@current.camera)

  <div class="stage">
    <canvas
      role="img"
      style.cursor={@hint.cursor}
      aria-label="Ants moving between three nests on a patch of sand, over a colored family tree of their routes"
      on.mount={@screen = element}
      on.pointerdown={
        // The rest of the page would take it for a press off the sand.
        event.stop_propagation()
        @hand.press(edit @current, event)
      }
      on.pointermove={@hand.move(edit @current, event)}
      on.pointerup={explain(@hand.lift(edit @current, event))}
      on.pointercancel={@hand.cancel(edit @current, event)}
      on.pointerleave={@current.pointer.leave()}
      on.contextmenu={event.prevent_default()}
      on.wheel={
        event.prevent_default()
        move_view(gestures.wheel(event, always_zooms: true))
      }
    ></canvas>
    children()
    <Buttons can_zoom_in={@zoom < most_zoom} can_zoom_out={@zoom > 1.01} on.zoom={zoom_by(value)}/>
    if @has_gpu == false {
      <p role="alert">"This page needs WebGPU."</p>
    } else {
      <p class="hint">{@hint.text}</p>
    }
    if @cursor_point is some(point) {
      // Only a popover can be drawn over a message, and it has to be its parent's only child.
      <div>
        <div
          popover="manual"
          on.mount={Window.show_above_modals(element)}
          class="cursor"
          class.dragging={@current.cursor.grip is not none}
          style.margin-left="{point.x}px"
          style.margin-top="{point.y}px"
        ></div>
      </div>
    }
  </div>
}
