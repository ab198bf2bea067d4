// A manta ray, which glides through now and then with its mouth open. The time and the size of the
// sea say where it is.
import shading { Vec2, direction, sin, vec2 }
import ./tick

pub const half_span: F32 = 21

const first_visit = 14 * tick.per_second
const ticks_between_visits = 105 * tick.per_second
const ticks_to_cross = 28 * tick.per_second

pub data Manta { at: Vec2, heading: Vec2 }

// This is none between its visits.
pub fn visiting(ticks: Int, extent: Vec2) -> Manta? {
  visit = (ticks - first_visit).floor_div(ticks_between_visits)
  progress = F32((ticks - first_visit).floor_mod(ticks_between_visits)) / F32(ticks_to_cross)
  if progress > 1 { return none }

  at = route(visit, progress, extent)
  Manta { at, heading: (route(visit, progress + 0.01, extent) - at).normalize_or_zero() }
}

// Each visit is a lazy S from a new direction, which begins and ends out of sight.
fn route(visit: Int, progress: F32, extent: Vec2) -> Vec2 {
  along = (progress * 2 - 1) * (extent.length() + half_span * 1.5)
  vec2(along, sin(progress * 8 - 2.4 + F32(visit) * 2) * 9 + 17)
    .rotate(direction(F32(visit) * 2.6 - 0.2))
}

pub fn Manta.mouth(self) -> Vec2 { @at + @heading * (half_span * 0.42) }

pub fn Manta.swallows(self, at: Vec2) -> Bool { (at - @mouth()).length() < half_span * 0.15 }
