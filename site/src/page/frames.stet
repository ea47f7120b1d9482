// The loop that runs the world and draws it, for as long as there's a GPU and a canvas.
import browser
import gpu
import graphics
import page
import shading { vec2 }
import /site/src/draw/ink { Ink }
import /site/src/draw/scene
import /site/src/viewer/cover { Cover }
import /site/src/viewer/following
import ./state

var screen: HTMLCanvasElement? = none

// It's none until the browser has answered, and again while a GPU that's lost is asked for.
pub var has_gpu: Bool? = none

pub fn draw_on(canvas: HTMLCanvasElement) { @screen = canvas }

// A browser may take its GPU away, as after a long sleep, and then have none for a while.
task find_gpu {
  loop {
    @has_gpu = await gpu.start()
    if @has_gpu == true {
      await gpu.lost()
      @has_gpu = none
    }

    await sleep(2s)
  }
}

// The world is kept on the CPU, so it outlives a GPU that's lost. Only the ink has to be made
// again.
task play {
  run while @has_gpu == true and @screen is some(canvas)

  var tree = Ink.of(state.current.world.tree, spotlit: none), inked_at = state.jumps
  var last_frame = await Window.next_frame()
  loop {
    now = await Window.next_frame()

    // A hidden tab gets no frames, so the gap is limited.
    state.advance(now, seconds: F32(min(now - last_frame, 100.0) / 1000.0))
    last_frame = now

    spotlit = following.spotlit_family(state.current)
    if inked_at != state.jumps { tree = Ink.of(state.current.world.tree, spotlit) }
    inked_at = state.jumps
    tree.refresh(state.current.world.tree, spotlit)

    graphics.resize_to_display(canvas)
    size = vec2(F32(max(canvas.client_width, 1)), F32(max(canvas.client_height, 1)))
    state.fit_view(size, measure_cover() else Cover {}, now)
    scene.draw(canvas, state.current, tree)
  }
}

// It's none unless an ant's card is open.
fn measure_cover() -> Cover? {
  (card, sand) = (try page.rect(".ant-card"), try page.rect("canvas"))
  footer_top = min((try page.rect(".hint")).y, (try page.rect("[aria-label='Zoom in']")).y)
  Cover {
    card_end: vec2(F32(card.x + card.width - sand.x), F32(card.y + card.height - sand.y)),
    footer: F32(sand.y + sand.height - footer_top),
  }
}
