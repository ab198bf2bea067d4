import shading { Vec2 }

// This is asked for every larva and every stone or eddy, so it avoids making a vector.
pub fn is_within(reach: F32, a: Vec2, b: Vec2) -> Bool {
  across = a.x - b.x
  down = a.y - b.y
  across * across + down * down < reach * reach
}
