// Randomness for shaders, which has to be cheap.
import shading { Vec2, fract, vec2, vec3 }

// Two numbers from 0.0 to 1.0 that look random, for each cell of a grid.
pub fn hash(cell: Vec2) -> Vec2 {
  var mixed = (vec3(cell.x, cell.y, cell.x) * vec3(0.1031, 0.103, 0.0973)).map(fract)
  mixed += mixed.dot(vec3(mixed.y, mixed.z, mixed.x) + 33.33)
  vec2((mixed.x + mixed.y) * mixed.z, (mixed.x + mixed.z) * mixed.y).map(fract)
}
