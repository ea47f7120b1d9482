// Places on wide sand that tests often name.
import shading { vec2 }

// The middles of the nests.
pub const old_oak = vec2(-128, 10)
pub const thyme = vec2(114, -58)
pub const clover = vec2(126, 50)
