// Places on wide sand that tests often name.
import shading { vec2 }

// The middles of the nests.
pub const old_oak = vec2(-128, 10)
pub const thyme = vec2(114, -58)
pub const clover = vec2(126, 50)

// It's far from every route, so a pebble that's put there has been taken away.
pub const far_corner = vec2(-165, -95)
