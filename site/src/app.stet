// The page.
import browser
import gpu
import graphics
import shading { vec2 }
import ./camera { Camera }
import ./draw/scene
import ./sim/world { World }

var screen: HTMLCanvasElement? = none
var has_gpu: Bool? = none

// A browser may take its GPU away, as after a long sleep, and then have none for a while.
task find_gpu {
  loop {
    @has_gpu = await gpu.start()
    if @has_gpu == true {
      await gpu.lost()
      @has_gpu = none
    }

    await sleep(2s)
  }
}

task play {
  run while @screen is some(canvas)

  var world = World.new(1)
  loop {
    _ = await Window.next_frame()
    if @has_gpu != true { continue }
    graphics.resize_to_display(canvas)
    world.step()
    window = vec2(F32(max(canvas.client_width, 1)), F32(max(canvas.client_height, 1)))
    scene.draw(canvas, world, Camera { half_size: world.terrain.half_size, window }.rectangle())
  }
}

view Page() {
  <main>
    <canvas
      role="img"
      aria-label="Three ant nests in a patch of sand"
      on.mount={@screen = element}
    ></canvas>
    if @has_gpu == false { <p>"This page needs WebGPU."</p> }
  </main>
}
