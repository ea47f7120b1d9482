// How ants and time are counted.

pub const head_count = 2400
pub type AntId = Int where 0 <= it < head_count

pub const ticks_per_second = 30
pub type Tick = Size
