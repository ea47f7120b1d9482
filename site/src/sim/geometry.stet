// What the simulation and the shaders both need to know about lines.
import shading { Vec2, saturate, vec2 }

// The point between `from` and `to` that's nearest to `at`.
pub fn nearest_on_line(at: Vec2, from: Vec2, to: Vec2) -> Vec2 {
  from.mix(to, saturate((at - from).dot(to - from) / max((to - from).length_squared(), 0.0001)))
}

expect nearest_on_line(vec2(2, 5), vec2(0, 0), vec2(8, 0)) == vec2(2, 0)
expect nearest_on_line(vec2(9, 5), vec2(0, 0), vec2(8, 0)) == vec2(8, 0)
expect nearest_on_line(vec2(9, 5), vec2(1, 1), vec2(1, 1)) == vec2(1, 1)
