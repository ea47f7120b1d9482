// The part of the world that the window shows.
import shading { Camera2d, Vec2, vec2 }

// The whole view has this much moss around the sand.
const margin = vec2(12, 16)

// `window` is in CSS pixels. At a zoom of 1, all of the terrain fits in it.
pub data Camera { half_size: Vec2, window: Vec2, center: Vec2 = Vec2.zero(), zoom: F32 = 1 }

// How many CSS pixels one of the world's units covers.
pub fn Camera.scale(self) -> F32 {
  fit = @window / ((@half_size + margin) * 2)
  min(fit.x, fit.y) * @zoom
}

pub fn Camera.to_world(self, point: Vec2) -> Vec2 { @center + (point - @window / 2) / @scale() }

pub fn Camera.rectangle(self) -> Camera2d {
  Camera2d { top_left: @to_world(Vec2.zero()), size: @window / @scale() }
}
