// The colony moves in ticks, which are all the same length.

pub const ticks_per_second = 30
pub const tick_seconds: F32 = 1.0 / 30.0
