// Draws pumice: pale and pitted where it's rough, and dark and glassy where it's smooth.
import shading {
  Quad, Rgb, Rgba, Vec2, Vec3, exp, floor, fract, mix, noise, rgb, saturate, sin, smoothstep, vec2,
  white,
}
import ../sea/pumice { Pumice }
import ../sea/stone { Berth, Stone }
import ./light { Light }
import ./scatter { hash }

// A `rock` is a stone's berth as it's seen. One that's still rising looks smaller than it is.
pub fn rock_of(stone: Stone) -> Berth {
  seen = Pumice { ..stone.pumice, radius: stone.pumice.radius * (1 - stone.depth * 0.6) }
  Berth { ..stone.berth(), pumice: seen }
}

pub fn quad(rock: Berth) -> Quad { Quad.square(rock.at, rock.pumice.bound() + 2.5) }

// The chips only add to the outline, so whatever is on the stone is drawn on it.
fn past_chips(rock: Berth, local: Vec2) -> F32 {
  chips = noise(local * 0.8 + rock.pumice.grain) * 0.4 + noise(local * 2.3) * 0.15
  rock.pumice.outside(local) - chips
}

pub fn color_at(rock: Berth, at: Vec2, light: Light) -> Rgba? {
  local = rock.from_sea(at)
  outside = past_chips(rock, local)
  if outside > light.pixel { return none }

  color =
    surface(rock, local, -outside, light).mix(light.shallow, smoothstep(0, 0.4, rock.depth) * 0.7)
  color.with_alpha(light.coverage(outside) * (1 - rock.depth))
}

// A pale glow from the part that's under water, and threads of foam that lap at the edge. The color
// is premultiplied.
pub fn waterline_at(rock: Berth, at: Vec2, light: Light) -> Rgba {
  outside = past_chips(rock, rock.from_sea(at))
  lapping = noise(at * 0.3 + light.time * 0.3)
  wavelet = fract(outside * 1.1 + lapping * 1.4 + noise(at * 1.6) * 0.25 - light.time * 0.3) - 0.5
  thickness = (noise(at * 0.7 - light.time * 0.4) - outside * 0.45) * 0.16
  foam = light.coverage(wavelet.abs() - thickness) * saturate(thickness * 25)
  glow = light.shallow * smoothstep(2, 0, outside).powi(2)
  froth = light.shade(rgb(0.7, 0.95, 1.1), Vec2.zero()).opaque()
  glow.with_alpha(0).mix(froth, foam * 0.45) * smoothstep(0.15, 0, rock.depth)
}

// `inland` is the distance from the water's edge.
fn surface(rock: Berth, local: Vec2, inland: F32, light: Light) -> Rgb {
  roughness = rock.pumice.roughness(local)
  grained = local + rock.pumice.grain
  wobbled = grained + vec2(noise(grained * 1.7), noise(grained * 1.7 + 31)) * 0.45
  pitting = pits(wobbled, vec2(0.5, 0.2), roughness * roughness)
    + pits(wobbled, vec2(0.7, -1.0), roughness) * 0.8
    + pits(wobbled, vec2(2.3, 1.4), roughness) * 0.55

  dome = local.normalize_or_zero() * (exp(inland * -0.7) * 1.5) + local * (0.3 / rock.pumice.radius)
  lumps = vec2(noise(grained * 0.4), noise(grained * 0.4 + 17)) - 0.5
  tilt = (dome + lumps * 0.8 + pitting.xy()).rotate(rock.facing)

  wet = smoothstep(1.1, 0.1, inland)
  color = mineral(rock, grained, roughness) * ((1 - saturate(pitting.z) * 0.75) * (1 - wet * 0.45))
  light.shade(color, tilt) + light.glint(tilt) * (max(1 - roughness, wet) * 0.1)
}

fn mineral(rock: Berth, grained: Vec2, roughness: F32) -> Rgb {
  froth = rgb(0.16, 0.155, 0.155).mix(rgb(0.26, 0.165, 0.105), rock.pumice.warmth)
  flow_bands = sin(grained.x * 3 + noise(grained * 0.3) * 16)
  glass = rgb(0.04, 0.043, 0.055) * (1 + flow_bands * 0.16)
  glass.mix(froth * mix(0.75, 1.2, noise(grained * 6)), smoothstep(0, 0.8, roughness))
}

// One layer of burst bubbles, on a grid that `lattice` turns and scales. `share` of its cells have
// one. This gives the tilt of the pit's wall in x and y, and its depth in z.
fn pits(at: Vec2, lattice: Vec2, share: F32) -> Vec3 {
  on_grid = at.rotate(lattice)
  cell = on_grid.map(floor)
  luck = hash(cell + 57)
  radius = mix(0.18, 0.44, luck.x)
  offset = (on_grid - cell - radius - hash(cell) * (1 - 2 * radius)) / radius
  depth = smoothstep(1, 0.6, offset.length()) * smoothstep(0, 0.1, share - luck.y)
  inward = offset.rotate(vec2(-lattice.x, lattice.y).normalize_or_zero())
  Vec3.of(inward * (depth * 1.6), depth)
}

// The stone's shadow hangs in the water below it, away from the sun.
fn shadow_offset(light: Light) -> Vec2 { light.sunward.xy() * -6 }

pub fn shadow_quad(rock: Berth, light: Light) -> Quad {
  Quad.square(rock.at + shadow_offset(light), rock.pumice.bound() + 4)
}

pub fn shadow_at(rock: Berth, at: Vec2, light: Light) -> Rgba {
  outside = rock.pumice.outside(rock.from_sea(at - shadow_offset(light)))
  (light.deep * 0.4).with_alpha(smoothstep(4, -4, outside) * 0.8 * (1 - rock.depth))
}
