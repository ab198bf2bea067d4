// The moving water, seen from above. Places are measured from the middle of the sea, with y down.
import shading { Vec2, sin, sqrt, vec2 }
import ./geometry { is_within }
import ./tick

// The sea takes the window's shape, but always has the same area.
const area: F32 = 16_000

const eddy_seconds: F32 = 4

// `spin` is the water's speed around it, and its sign says which way. `life` falls from 1.0 to 0.0.
data Eddy { at: Vec2, radius: F32, spin: F32, life: F32 = 1.0 }

// `extent` reaches from the middle of the sea to its bottom right corner.
pub type Current {
  pub readonly time: F32 = 0.0,
  pub readonly extent: Vec2,
  eddies: List<Eddy> = [],
}

pub fn Current.new(aspect: F32) -> Current { Current { extent: extent_for(aspect) } }

// `aspect` is the window's width over its height.
pub fn Current.reshape(edit self, aspect: F32) { @extent = extent_for(aspect) }

fn extent_for(aspect: F32) -> Vec2 { vec2(sqrt(area * aspect), sqrt(area / aspect)) / 2 }

pub fn Current.step(edit self, ticks: Int) {
  @time = F32(ticks) * tick.seconds
  for edit eddy in @eddies { eddy.life -= tick.seconds / eddy_seconds }
  @eddies.retain(eddy => eddy.life > 0)
}

// Something of this radius is passing. It sheds an eddy from each side, and between them the two
// draw water along behind it.
pub fn Current.stir(edit self, at: Vec2, radius: F32, velocity: Vec2) {
  if velocity.length() < 6 { return }
  (ahead, spin) = (velocity.normalize_or_zero() * radius, min(velocity.length(), 35))
  for side in [-1, 1] {
    center = at + (ahead.perpendicular() * F32(side) - ahead * 0.6) * 0.9
    @eddies.push(Eddy { at: center, radius: radius * 1.1, spin: spin * F32(side) })
  }
}

pub fn Current.flow(self, at: Vec2) -> Vec2 {
  var velocity = @drift(at)
  for eddy in @eddies {
    if not is_within(eddy.radius, eddy.at, at) { continue }
    offset = (at - eddy.at) / eddy.radius
    inside = 1 - offset.length_squared()
    velocity += offset.perpendicular() * (inside * inside * eddy.spin * eddy.life)
  }

  velocity
}

// Each wave flows along its own crests, so the water stretches a cloud without squeezing it.
pub fn Current.drift(self, at: Vec2) -> Vec2 {
  broad = vec2(sin(at.y * 0.08 + @time * 0.11), sin(at.x * 0.07 - @time * 0.09))
  fine = vec2(0.8, -0.6) * sin(at.x * 0.15 + at.y * 0.2 + @time * 0.23)
  broad * 0.8 + fine * 0.7
}
