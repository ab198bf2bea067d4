// A larva that hasn't attached yet.
import shading { Vec2 }
import ./appraisal { Appraisal }
import ./colony { Spot }
import ./reserve { Reserve }

pub data Larva { reserve: Reserve, activity: Activity }

pub type Activity = drifting(Swim) | exploring(Walk)

// `cloud` is the one that it keeps company with. It won't land for another `shy_for` ticks. `depth`
// goes from 1.0, which is out of sight, to 0.0 at the surface.
pub data Swim { at: Vec2, heading: Vec2, cloud: Size = 0, shy_for: Size = 0, depth: F32 = 0.0 }

// A larva walks in strides. It's on its way from `from` to `spot`, which is the place that it has
// appraised, and it has been on the stone for `ticks`.
pub data Walk { stone: Size, from: Spot, spot: Spot, appraisal: Appraisal, ticks: Size = 0 }

// One that has just hatched, or just left a stone, still swims above them.
pub fn Swim.passes_under_stones(self) -> Bool { @shy_for == 0 }

pub fn Larva.is_drifting(self) -> Bool { @activity is :drifting(_) }

pub fn Larva.is_exploring(self) -> Bool { @activity is :exploring(_) }

pub fn Larva.is_on(self, stone: Size) -> Bool {
  @activity is :exploring(walk) and walk.stone == stone
}

// Walking is twice as tiring as drifting.
pub fn Larva.effort(self) -> Size {
  if @is_drifting() { 1 } else { 2 }
}
