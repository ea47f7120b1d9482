// The three hollows that the colony can live in. Each is open all round, under a flake of mica.
import shading { Vec2, vec2 }

pub const nest_radius: F32 = 28

pub table NestId | center: Vec2 {
  old_oak        | vec2(-128, 10)
  thyme          | vec2(114, -58)
  clover         | vec2(126, 50)
}

// `openness` eases from 0 to 1 as the roof comes off.
pub data Nest { id: NestId, center: Vec2, has_roof: Bool = true, openness: F32 = 0 }

pub fn Nest.covers(self, at: Vec2) -> Bool {
  (at - @center).length_squared() < nest_radius * nest_radius
}

// The place on the nest's edge that's nearest to `at`.
pub fn Nest.rim_toward(self, at: Vec2) -> Vec2 {
  @center + (at - @center).normalize_or_zero() * nest_radius
}
