// The page.
import browser
import gpu
import graphics
import shading { vec2 }
import ./camera { Camera }
import ./draw/ink { Ink }
import ./draw/scene
import ./sim/body { tick_seconds, ticks }
import ./sim/world { World }

const head_start_seconds: F32 = 200

var screen: HTMLCanvasElement? = none
var has_gpu: Bool? = none

// A browser may take its GPU away, as after a long sleep, and then have none for a while.
task find_gpu {
  loop {
    @has_gpu = await gpu.start()
    if @has_gpu == true {
      await gpu.lost()
      @has_gpu = none
    }

    await sleep(2s)
  }
}

// The page opens in the middle of a move, when there's already a tree to see.
fn opening_world() -> World {
  var world = World.new(1)
  world.is_windy = true
  _ = world.lift_roof(:old_oak)
  for _ in 0..ticks(head_start_seconds) { world.step() }
  world
}

task play {
  run while @screen is some(canvas)

  var world = opening_world(), tree: Ink? = none
  var last_frame = await Window.next_frame(), unspent: F32 = 0
  loop {
    now = await Window.next_frame()

    // A hidden tab gets no frames, so the gap is limited.
    seconds = F32(min(now - last_frame, 100.0) / 1000.0)
    last_frame = now
    if @has_gpu != true { continue }

    unspent += seconds / tick_seconds
    while unspent >= 1 {
      world.step()
      unspent -= 1
    }

    if tree?.revision != world.tree.revision { tree = Ink.of(world.tree) }
    inked = tree else continue
    graphics.resize_to_display(canvas)
    window = vec2(F32(max(canvas.client_width, 1)), F32(max(canvas.client_height, 1)))
    scene.draw(
      canvas,
      world,
      inked,
      Camera { half_size: world.terrain.half_size, window }.rectangle(),
      unspent,
    )
  }
}

view Page() {
  <main>
    <canvas
      role="img"
      aria-label="Three ant nests in a patch of sand"
      on.mount={@screen = element}
    ></canvas>
    if @has_gpu == false { <p>"This page needs WebGPU."</p> }
  </main>
}
