// Sums about places in the sea.
import shading { Vec2, vec2 }

// This is asked for every larva and every stone or eddy, so it avoids making a vector.
pub fn is_within(reach: F32, a: Vec2, b: Vec2) -> Bool {
  across = a.x - b.x
  down = a.y - b.y
  across * across + down * down < reach * reach
}

// Turns a vector from the sea's axes into those of something that faces this way. It undoes
// `rotate(facing)`.
pub fn into_frame(vector: Vec2, facing: Vec2) -> Vec2 { vector.rotate(vec2(facing.x, -facing.y)) }

// How far a place is outside a rectangle that reaches from the sea's middle to `corner`. It's
// negative inside.
pub fn past_edge(at: Vec2, corner: Vec2) -> F32 {
  beyond = at.abs() - corner
  max(beyond.x, beyond.y)
}
