// The light that everything is seen by, which makes the parts look like one place.
import shading { Rgb, Vec2, Vec3, direction, rgb, saturate, sin, smoothstep, vec3 }
import ../sea/day
import ../sea/tick

// `sun` comes from one side, and `sky` from all around. `deep` and `shallow` are the water's own
// colors. At night, the sun is the moon.
data Palette { sun: Rgb, sky: Rgb, deep: Rgb, shallow: Rgb }

const by_day = Palette {
  sun: rgb(1.0, 0.92, 0.76),
  sky: rgb(0.26, 0.33, 0.42),
  deep: rgb(0.001, 0.011, 0.05),
  shallow: rgb(0.002, 0.125, 0.2),
}

const at_twilight = Palette {
  sun: rgb(1.15, 0.7, 0.36),
  sky: rgb(0.24, 0.2, 0.36),
  deep: rgb(0.001, 0.007, 0.04),
  shallow: rgb(0.025, 0.055, 0.16),
}

const by_night = Palette {
  sun: rgb(0.36, 0.45, 0.66),
  sky: rgb(0.05, 0.09, 0.17),
  deep: rgb(0.0005, 0.002, 0.012),
  shallow: rgb(0.002, 0.026, 0.07),
}

fn Palette.mix(self, other: Palette, t: F32) -> Palette {
  Palette {
    sun: @sun.mix(other.sun, t),
    sky: @sky.mix(other.sky, t),
    deep: @deep.mix(other.deep, t),
    shallow: @shallow.mix(other.shallow, t),
  }
}

// `night` and `twilight` run from 0.0 to 1.0. `pixel` is the width of one, in the sea's units.
pub data Light {
  time: F32,
  pixel: F32,
  night: F32,
  twilight: F32,
  sunward: Vec3,
  sun: Rgb,
  sky: Rgb,
  deep: Rgb,
  shallow: Rgb,
}

pub fn Light.new(ticks: Int, pixel: F32) -> Light {
  height = day.sun_height(ticks)
  night = smoothstep(0.05, -0.4, height)
  Palette { sun, sky, deep, shallow } =
    at_twilight.mix(by_day, smoothstep(0.05, 0.7, height)).mix(by_night, night)
  sunward = Vec3.of(direction(4 + sin(day.angle(ticks)) * 0.5) * 0.74, 0.67)
  twilight = smoothstep(0.5, 0, (height - 0.1).abs())
  Light {
    time: F32(ticks) * tick.seconds,
    pixel,
    night,
    twilight,
    sunward,
    sun,
    sky,
    deep,
    shallow,
  }
}

// How much of a pixel a shape covers, given how far outside the shape the pixel is.
pub fn Light.coverage(self, outside: F32) -> F32 {
  smoothstep(@pixel * 0.7, @pixel * -0.7, outside)
}

// How a surface of this color looks. `tilt` is the way that it slopes down, and how steeply.
pub fn Light.shade(self, color: Rgb, tilt: Vec2) -> Rgb {
  normal = Vec3.of(tilt, 1).normalize_or_zero()
  color * (@sun * saturate(normal.dot(@sunward)) + @sky * (0.4 + normal.z * 0.6))
}

// The sun's reflection in a shiny surface.
pub fn Light.glint(self, tilt: Vec2) -> Rgb {
  halfway = (@sunward + vec3(0, 0, 1)).normalize_or_zero()
  @sun * saturate(Vec3.of(tilt, 1).normalize_or_zero().dot(halfway)).powi(60)
}
