// The moving water, seen from above. Places are measured from the middle of the sea, with y down.
import shading { Vec2, sin, sqrt, vec2 }
import ./tick

// The sea takes the window's shape, but always has the same area.
const area: F32 = 16_000

// `extent` reaches from the middle of the sea to its bottom right corner.
pub type Current { pub readonly time: F32 = 0.0, pub readonly extent: Vec2 }

pub fn Current.new(aspect: F32) -> Current { Current { extent: extent_for(aspect) } }

// `aspect` is the window's width over its height.
pub fn Current.reshape(edit self, aspect: F32) { @extent = extent_for(aspect) }

fn extent_for(aspect: F32) -> Vec2 { vec2(sqrt(area * aspect), sqrt(area / aspect)) / 2 }

pub fn Current.step(edit self, ticks: Int) { @time = F32(ticks) * tick.seconds }

// Each wave flows along its own crests, so the water stretches a cloud without squeezing it.
pub fn Current.flow(self, at: Vec2) -> Vec2 {
  broad = vec2(sin(at.y * 0.08 + @time * 0.11), sin(at.x * 0.07 - @time * 0.09))
  fine = vec2(0.8, -0.6) * sin(at.x * 0.15 + at.y * 0.2 + @time * 0.23)
  broad * 1.1 + fine * 0.9
}
