// Draws the world, from the ground up.
import browser
import gpu
import graphics { Frame, RenderPass }
import shading { black, sqrt }
import /site/src/rules/units { ticks_per_second }
import /site/src/sim/terrain { Terrain }
import /site/src/sim/world { World }
import /site/src/viewer/session { Session }
import ./ants
import ./curves
import ./ground
import ./hollows
import ./ink { Ink }
import ./lessons { Lessons }
import ./marks { Marks }
import ./paint { Lens }
import ./stones

pub fn draw(canvas: HTMLCanvasElement, session: Session, tree: Ink) {
  world = session.world
  (camera, between) = (session.camera.rectangle(), session.between)
  frame = Frame.new(canvas)
  lens = Lens {
    pixel: camera.size.y / F32(frame.height),
    time: (F32(world.now) + between) / ticks_per_second,
    line_weight: min(sqrt(4.5 / session.camera.scale()), 1.1),
  }

  frame.render_to_screen(black, (edit pass) => {
    pass.camera = camera
    draw_ground(edit pass, world.terrain, lens)
    tree.draw(edit pass, lens)
    draw_marks(edit pass, Marks.of(session), lens)
    draw_lessons(edit pass, Lessons.of(world, between), lens)
    draw_pebbles(edit pass, world.terrain, lens)
    draw_ants(edit pass, world, between, lens)
    draw_roofs(edit pass, world.terrain, lens)
    pass.fill_with_alpha(:multiply, pixel => ground.shade_at(pixel.position_2d(), lens).opaque())
  })
}

fn draw_ground(edit pass: RenderPass, terrain: Terrain, lens: Lens) {
  half_size = terrain.half_size
  pass.fill(pixel => ground.color_at(pixel.position_2d(), half_size, lens))
  pass.draw_quads(
    gpu.Buffer.of(terrain.nests),
    :premultiplied,
    nest => hollows.floor_quad(nest),
    (pixel, nest) => hollows.floor_at(nest, pixel.position_2d(), lens),
  )
}

fn draw_marks(edit pass: RenderPass, all: Marks, lens: Lens) {
  curves.draw(edit pass, gpu.Buffer.of(all.lines), lens)
  pass.draw_quads(
    gpu.Buffer.of(all.rings),
    :premultiplied,
    ring => ring.quad(lens),
    (pixel, ring) => ring.color_at(pixel.position_2d(), lens),
  )
}

fn draw_lessons(edit pass: RenderPass, all: Lessons, lens: Lens) {
  curves.draw(edit pass, gpu.Buffer.of(all.threads), lens)
  pass.draw_quads(
    gpu.Buffer.of(all.tandems),
    :premultiplied,
    tandem => tandem.quad(),
    (pixel, tandem) => tandem.color_at(pixel.position_2d(), lens),
  )
}

fn draw_pebbles(edit pass: RenderPass, terrain: Terrain, lens: Lens) {
  pass.draw_quads(
    gpu.Buffer.of(terrain.pebbles.all),
    :premultiplied,
    pebble => stones.quad(pebble),
    (pixel, pebble) => stones.color_at(pebble, pixel.position_2d(), lens),
  )
}

fn draw_ants(edit pass: RenderPass, world: World, between: F32, lens: Lens) {
  pass.draw_quads(
    gpu.Buffer.of(ants.figures(world, between)),
    :premultiplied,
    figure => figure.quad(),
    (pixel, figure) => figure.color_at(pixel.position_2d(), lens),
  )
}

fn draw_roofs(edit pass: RenderPass, terrain: Terrain, lens: Lens) {
  nests = gpu.Buffer.of(terrain.nests)
  pass.draw_quads(
    nests,
    :multiply,
    nest => hollows.roof_quad(nest),
    (pixel, nest) => hollows.roof_tint_at(nest, pixel.position_2d(), lens).opaque(),
  )
  pass.draw_quads(
    nests,
    :add,
    nest => hollows.roof_quad(nest),
    (pixel, nest) => hollows.roof_shine_at(nest, pixel.position_2d(), lens),
  )
}
