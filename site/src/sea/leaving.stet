// The three lines that a leaving stone crosses, from the nearest to the farthest:
//
// 1. Past the first it can't be caught, so the caption stops offering it.
// 2. Past the second it's out of reach, so a change of the window's shape gives it no more time.
// 3. Past the third it has sailed off, and can go into the log.
//
// The first is measured from the sea's own `extent`. The others are measured from the `horizon`,
// which is as far as the viewer could see: the extent, and the camera's overshoot beyond it.
import shading { Vec2 }
import ./geometry { past_edge }
import ./raft { grab_margin }
import ./stone { Stone }

// With less of a stone than this in the sea, there's too little to take hold of.
const sliver: F32 = 0.5

// A stone has sailed off once all of it is this far past the horizon, well beyond `grab_margin`.
const offing: F32 = 8

pub fn can_be_caught(stone: Stone, extent: Vec2) -> Bool {
  stone.is_leaving and stone.outside(stone.at.min(extent).max(extent * -1)) < -sliver
}

// Whether a press might take hold of the stone, even one that's staying.
pub fn is_in_reach(stone: Stone, horizon: Vec2) -> Bool {
  past_edge(stone.at, horizon) <= stone.pumice.bound() + grab_margin
}

pub fn has_sailed_off(stone: Stone, horizon: Vec2, ticks: Int) -> Bool {
  stone.is_leaving
    and ticks > stone.afloat_until
    and past_edge(stone.at, horizon) > stone.pumice.bound() + offing
}
