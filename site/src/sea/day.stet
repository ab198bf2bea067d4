// The day, which lasts two and a half minutes. The page opens at noon.
import math { tau }
import shading { cos }
import ./tick

const length = 150 * tick.per_second
const nightfall = 56 * tick.per_second

// The angle that the day has turned through since noon.
pub fn angle(ticks: Int) -> F32 { F32(ticks % length) / F32(length) * tau }

// This is 1.3 at noon, and below zero for the shorter part of the day when the sun is down.
pub fn sun_height(ticks: Int) -> F32 { cos(angle(ticks)) + 0.3 }

pub fn ticks_since_nightfall(ticks: Int) -> Int { (ticks - nightfall).floor_mod(length) }

pub fn is_hatching_time(ticks: Int) -> Bool { ticks_since_nightfall(ticks) < 28 * tick.per_second }
