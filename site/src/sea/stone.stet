// A floating stone, which drifts, turns and can be pulled along.
import shading { Vec2, direction, mix, saturate, vec2 }
import ./current { Current }
import ./geometry { into_frame, is_within }
import ./pumice { Pumice }
import ./tick
import ./trail { Trail }

const top_speed: F32 = 70
const sailing_speed: F32 = 5
const seconds_to_rise: F32 = 2.5

// `facing` is the unit vector along the stone's own x axis. `landings` is how many more larvae can
// find a foothold just now. `depth` falls from 1.0 to 0.0 as a new stone rises to the surface.
// However far it sails, it isn't gone until the tick `afloat_until` is over.
pub data Stone {
  id: Size,
  pumice: Pumice,
  at: Vec2,
  facing: Vec2 = vec2(1, 0),
  velocity: Vec2 = Vec2.zero(),
  spin: F32 = 0.0,
  trail: Trail = Trail(),
  landings: F32 = 0.0,
  depth: F32 = 0.0,
  ticks_full: Int = 0,
  is_leaving: Bool = false,
  afloat_until: Int = 0,
}

// A stone's shape, and where it lies in the water. It's all that a bump or a shader needs.
pub data Berth { pumice: Pumice, at: Vec2, facing: Vec2, depth: F32 }

pub fn Stone.berth(self) -> Berth {
  Berth { pumice: @pumice, at: @at, facing: @facing, depth: @depth }
}

pub fn Berth.from_sea(self, at: Vec2) -> Vec2 { into_frame(at - @at, @facing) }

// How far the stone sticks out in the direction of a unit vector. A lobe that's a little to one
// side may reach farthest.
pub fn Berth.reach(self, toward: Vec2) -> F32 {
  ahead = into_frame(toward, @facing)
  var farthest: F32 = 0
  for k in -3..=3 {
    aside = direction(F32(k) * 0.2)
    farthest = max(farthest, @pumice.rim(ahead.rotate(aside)) * aside.x)
  }

  farthest * (1 - @depth)
}

// Takes back a move that there was no room for. A stone that's rising rises no further, but stays
// where it has been pushed to, so that it works its way out from under the others.
pub fn Stone.stop_at(edit self, was: Berth) {
  (@depth, @velocity, @spin) = (was.depth, Vec2.zero(), 0)
  if was.depth > 0 { return }
  (@at, @facing) = (was.at, was.facing)
}

// The viewer has caught the stone, so it stays, and its wait to leave starts afresh.
pub fn Stone.keep(edit self) { (@is_leaving, @ticks_full) = (false, 0) }

pub fn Stone.to_sea(self, on_stone: Vec2) -> Vec2 { @at + on_stone.rotate(@facing) }

pub fn Stone.from_sea(self, at: Vec2) -> Vec2 { into_frame(at - @at, @facing) }

// How far a place in the sea is past the stone's edge. It's negative on the stone.
pub fn Stone.outside(self, at: Vec2) -> F32 { @pumice.outside(@from_sea(at)) }

// Whether it hides what's in the water at this place.
pub fn Stone.covers(self, at: Vec2) -> Bool { @depth == 0 and @outside(at) < 0 }

// Lets the water slow the stone and carry it.
pub fn Stone.float(edit self, current: Current) {
  @depth = max(@depth - tick.seconds / seconds_to_rise, 0)
  carried = current.drift(@at) * 0.5 + @course(current.extent)
  @velocity += (carried - @velocity) * (1.3 * tick.seconds)
  @velocity *= top_speed / max(@velocity.length(), top_speed)
  @at += @velocity * tick.seconds

  idle_spin = @pumice.two_lobes.x * 0.3
  @spin += (idle_spin - @spin) * (1.2 * tick.seconds)
  @facing = @facing.rotate(direction(@spin * tick.seconds)).normalize_or_zero()
}

// A stone that's leaving heads outward, and any other eases back if it strays from the window.
fn Stone.course(self, extent: Vec2) -> Vec2 {
  if @is_leaving { return @at.normalize_or_zero() * sailing_speed }
  room = (extent - @pumice.bound() - 3).max(Vec2.zero())
  @at.min(room).max(room * -1) - @at
}

// Pulls a point of the stone toward a place, as if by a spring. Pulling off center turns it.
pub fn Stone.pull(edit self, handle: Vec2, toward: Vec2) {
  arm = handle.rotate(@facing)
  handle_velocity = @velocity + arm.perpendicular() * @spin
  force = (toward - @at - arm) * 22 - handle_velocity * 7
  @velocity += force * tick.seconds
  @spin += arm.cross(force) / @pumice.radius.powi(2) * (0.5 * tick.seconds)
}

// Larvae trickle onto a stone that lies still, but one that's moving sweeps them up.
pub fn Stone.wash(edit self) {
  per_second = @pumice.radius * mix(0.06, 1.4, saturate((@velocity.length() - 2) / 15))
  @landings = min(@landings + per_second * tick.seconds, @pumice.radius)
  if @is_leaving or @depth > 0 { @landings = 0 }
  @trail.step()
}

// A stone that only drifts goes along with the water.
pub fn Stone.pushes_water_at(self, at: Vec2) -> Bool {
  @velocity.length_squared() > 1 and is_within(@pumice.radius * 3, @at, at)
}

// How the water moves as the stone goes through it: out ahead, back along the sides, and in behind.
pub fn Stone.bow_wave(self, at: Vec2) -> Vec2 {
  nearness = min(@pumice.radius.powi(2) / max((at - @at).length_squared(), 1), 1) - 0.12
  if nearness <= 0 { return Vec2.zero() }
  outward = (at - @at).normalize_or_zero()
  (outward * (2 * @velocity.dot(outward)) - @velocity) * nearness
}
