// Random numbers in the shapes that the sea needs. The same seed always gives the same sea.
import math { tau }
import random
import shading { Vec2, direction, mix, vec2 }

pub type Dice { rng: random.Rng }

pub fn Dice.new(seed: Int) -> Dice { Dice { rng: random.new(seed) } }

pub fn Dice.whole(edit self, low: Int, high: Int) -> Int { @rng.between(low, high) }

pub fn Dice.between(edit self, low: F32, high: F32) -> F32 { mix(low, high, F32(@rng.float())) }

pub fn Dice.chance(edit self, probability: F32) -> Bool { @between(0, 1) < probability }

pub fn Dice.direction(edit self) -> Vec2 { direction(@between(0, tau)) }

// A point near the origin, usually within `spread` of it.
pub fn Dice.scatter(edit self, spread: F32) -> Vec2 {
  (x, y) = @rng.normal32_pair()
  vec2(x, y) * spread
}
