// The world together with the person who's watching it: their view, their hand and their clock.
import shading { Vec2, vec2 }
import extra/gestures { Motion }
import /site/src/sim/body { tick_seconds, ticks }
import /site/src/sim/brushing
import /site/src/sim/world { World }
import ./camera { Camera }
import ./picking { Target }

// The page opens in the middle of a move, when there's already a tree to see.
const head_start = ticks(205)

pub table Speed | times: Int {
  natural       | 1
  brisk         | 4
  time_lapse    | 12
}

// A pebble is held by a point that's `offset` from its middle.
pub type Grip = pebble(id: Size, offset: Vec2) | brush | view

// `pointer` is in CSS pixels. `between` is the part of a tick that has passed since the last.
pub data Session {
  world: World,
  camera: Camera,
  pointer: Vec2? = none,
  grip: Grip? = none,
  speed: Speed = :natural,
  is_paused: Bool = false,
  between: F32 = 0,
}

pub fn Session.new(world: World, window: Vec2) -> Session {
  Session { camera: Camera { half_size: world.terrain.half_size, window }, world }
}

pub fn opening_world(is_tall: Bool) -> World {
  var opening = World.new(1, is_tall)
  opening.is_windy = true
  _ = opening.lift_roof(:old_oak)
  for _ in 0..head_start { opening.step() }
  opening
}

pub fn Session.advance(edit self, seconds: F32) {
  if not @is_paused { @between += seconds * F32(@speed.times) / tick_seconds }
  while @between >= 1 {
    // A brush that's held still goes on keeping ants away.
    if @brush() is some(at) { brushing.sweep(edit @world, at, at) }
    @world.step()
    @between -= 1
  }
}

pub fn Session.brush(self) -> Vec2? {
  if @grip is some(:brush) { @camera.to_world(try @pointer) } else { none }
}

pub fn Session.target(self) -> Target? {
  picking.target_at(@world, @camera.to_world(try @pointer), slack: 5 / @camera.scale())
}

// This is called once the pointer has moved too far for its press to be a tap.
pub fn Session.drag(edit self, motion: Motion, moves_view: Bool) {
  to = vec2(F32(motion.x), F32(motion.y))
  from = to - vec2(F32(motion.dx), F32(motion.dy))
  grip = if moves_view or motion.pointer_count > 1 { Grip.view } else { @grip else @grip_at(from) }
  (@grip, @pointer) = (grip, to)
  match grip {
    :pebble(id, offset) => @world.terrain.move_pebble(id, @camera.to_world(to) - offset)
    :brush => brushing.sweep(edit @world, @camera.to_world(from), @camera.to_world(to))
    :view => @camera.follow(motion)
  }
}

fn Session.grip_at(self, point: Vec2) -> Grip {
  at = @camera.to_world(point)
  :pebble(id) = picking.target_at(@world, at, slack: 5 / @camera.scale()) else return :brush
  :pebble(id, at - @world.terrain.pebbles.all[id].at)
}

pub type Refusal = last_roof

pub fn Session.tap(edit self, point: Vec2) -> Refusal? {
  @pointer = point
  some(:nest(id)) = @target() else return none
  if not @world.terrain.nest(id).has_roof {
    @world.replace_roof(id)
  } else if not @world.lift_roof(id) {
    return :last_roof
  }

  none
}
