// The sea moves in ticks that are all the same length.

pub const per_second = 60
pub const seconds: F32 = 1.0 / 60.0
