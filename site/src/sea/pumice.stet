// The shape and texture of a piece of pumice, in its own frame. Larvae and shaders both read these
// functions, so what looks rough is what feels rough.
import shading { Vec2, noise, smoothstep, vec2 }
import ../rules/colony { Spot }
import ./dice { Dice }

const grains_per_unit: F32 = 100

// The outline is a circle with two, three and five lobes added. `grain` picks its patch of noise,
// and `warmth` its color, from gray at 0.0 to tan at 1.0.
pub data Pumice {
  radius: F32,
  two_lobes: Vec2,
  three_lobes: Vec2,
  five_lobes: Vec2,
  grain: Vec2,
  warmth: F32,
}

pub fn Pumice.new(radius: F32, edit dice: Dice) -> Pumice {
  Pumice {
    radius,
    two_lobes: dice.direction() * dice.between(0.06, 0.14),
    three_lobes: dice.direction() * dice.between(0.04, 0.075),
    five_lobes: dice.direction() * 0.025,
    grain: vec2(dice.between(0, 90), dice.between(0, 90)),
    warmth: dice.between(0, 1),
  }
}

// No part of the stone is farther than this from its center.
pub fn Pumice.bound(self) -> F32 { @radius * 1.25 }

// How far it is from the center to the edge, in the direction of a unit vector.
pub fn Pumice.rim(self, toward: Vec2) -> F32 {
  // Rotating a unit vector by itself doubles its angle.
  twice = toward.rotate(toward)
  thrice = twice.rotate(toward)
  lobes = twice.dot(@two_lobes) + thrice.dot(@three_lobes) + thrice.rotate(twice).dot(@five_lobes)
  @radius * (1 + lobes)
}

// How far a point is past the edge. It's negative on the stone.
pub fn Pumice.outside(self, at: Vec2) -> F32 { at.length() - @rim(at.normalize_or_zero()) }

// A shell with this radius would fit inside the edge. The edge may slant, and so be nearer than it
// is along a line from the center.
pub fn Pumice.clearance(self, at: Vec2) -> F32 { @outside(at) * -0.75 }

// From 0.0, for bare volcanic glass, to 1.0, where it's deeply pitted.
pub fn Pumice.roughness(self, at: Vec2) -> F32 {
  patches = noise(at * 0.16 + @grain) * 0.8 + noise(at.rotate(vec2(0.4, 0.3)) + @grain) * 0.2
  smoothstep(0.25, 0.62, patches)
}

pub fn from_grains(length: Int) -> F32 { F32(length) / grains_per_unit }

pub fn point_of(spot: Spot) -> Vec2 { vec2(from_grains(spot.x), from_grains(spot.y)) }

pub fn spot_at(point: Vec2) -> Spot {
  grains = point * grains_per_unit
  Spot { x: grains.x.to_int_clamped(-2000, 2000), y: grains.y.to_int_clamped(-2000, 2000) }
}
