// The open water, as it looks from straight above.
import shading {
  Rgb, Vec2, direction, exp, floor, fract, noise, rgb, saturate, sin, smoothstep, sqrt, vec2,
}
import ./scatter { hash }
import ./light { Light }

const sunset = rgb(1, 0.46, 0.08)

// Sunbeams slant down into the deep, and seem to meet at a point that's opposite the sun.
pub fn depths(at: Vec2, light: Light) -> Rgb {
  from_focus = at + light.sunward.xy() * 120
  bearing = from_focus.normalize_or_zero()
  beams = noise(bearing * 9 + light.time * 0.13) * noise(bearing * 26 - light.time * 0.21)
  brightness = smoothstep(10, 190, from_focus.length())
  haze = noise(at * 0.025 + vec2(light.time * 0.02, 7))
  light.deep.mix(
    light.shallow,
    brightness * (0.3 + beams * 0.9) + haze * 0.12 + motes(at, light.time),
  )
}

// Specks that hang in the water at two depths, out of focus.
fn motes(at: Vec2, time: F32) -> F32 {
  var sum: F32 = 0
  for layer in 1..=2 {
    on_grid = at.rotate(vec2(0.2, 0.14 * F32(layer * layer))) + vec2(time * 0.09, 0)
    luck = hash(on_grid.map(floor))
    distance = (on_grid.map(fract) - 0.15 - luck * 0.7).length()
    sum += smoothstep(0.06, 0.03, distance) * saturate(sin(time * 0.5 + luck.x * 90)) * 0.3
  }

  sum
}

// The slope of the surface under a gentle swell.
fn swell(at: Vec2, time: F32) -> Vec2 {
  var slope = Vec2.zero(), pitch: F32 = 0.14, steepness: F32 = 0.3
  for k in 0..8 {
    heading = direction(F32(k) * 1.9 + 0.4)

    // Each wave is bent by the ones before it, which hides how regular they are.
    slope += heading
      * (sin((at + slope * 3).dot(heading) * pitch - time * sqrt(pitch) * 1.3) * steepness)
    pitch *= 1.42
    steepness *= 0.82
  }

  slope
}

// The net of bright lines that the swell focuses light into, from 0.0 to 1.0. The lines run halfway
// between points that are scattered on a grid.
fn caustics(at: Vec2, time: F32) -> F32 {
  var nearest: F32 = 9, second: F32 = 9
  for k in 0..9 {
    cell = at.map(floor) + vec2(F32(k % 3 - 1), F32(k / 3 - 1))
    point = cell + 0.5 + (hash(cell) * 40 + time * 0.4).map(sin) * 0.38
    distance = (point - at).length()
    second = min(second, max(nearest, distance))
    nearest = min(nearest, distance)
  }

  exp((nearest - second) * 9) * smoothstep(0.1, 0.8, nearest)
}

// What's below, with the surface's own light added. `ripple` is the slope that stones have made.
pub fn surface(below: Rgb, at: Vec2, ripple: Vec2, light: Light) -> Rgb {
  slope = swell(at, light.time) + ripple * 0.2
  facing = max((slope + ripple * 1.5).dot(light.sunward.xy()) + ripple.length() * 0.4, -1.5)
  patches = smoothstep(0.2, 0.9, noise(at * 0.03 - light.time * 0.04))
  net = caustics(at * 0.13 + slope * 0.85, light.time) * (0.12 + patches * 0.5)
  sheen = smoothstep(0.3, 0.75, facing)

  // A low sun gilds the side of the sea that's nearest to it.
  gilding = light.twilight * smoothstep(-50, 70, at.dot(light.sunward.xy()))
    * (net * net * 2.5 + sheen.powi(3) * 0.16 + 0.008)
  below * (1 + facing * 0.3)
    + light.shallow * (net + sheen * 0.2 + saturate(ripple.dot(light.sunward.xy())) * 0.6)
    + light.sky * (sheen * sheen * 0.05)
    + sunset * gilding
}
