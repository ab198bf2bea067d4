// The light that everything is seen by, which makes the parts look like one place.
import shading { Rgb, Vec2, Vec3, rgb, saturate, smoothstep, vec3 }

// `sun` comes from `sunward`, and `sky` from all around. `deep` and `shallow` are the water's own
// colors. `pixel` is the width of a pixel, in the sea's units.
pub data Light { time: F32, pixel: F32, sun: Rgb, sunward: Vec3, sky: Rgb, deep: Rgb, shallow: Rgb }

pub fn Light.new(time: F32, pixel: F32) -> Light {
  Light {
    time,
    pixel,
    sun: rgb(1.0, 0.92, 0.76),
    sunward: vec3(-0.5, -0.55, 0.67),
    sky: rgb(0.26, 0.33, 0.42),
    deep: rgb(0.001, 0.011, 0.05),
    shallow: rgb(0.002, 0.125, 0.2),
  }
}

// How much of a pixel a shape covers, given how far outside the shape the pixel is.
pub fn Light.coverage(self, outside: F32) -> F32 {
  smoothstep(@pixel * 0.7, @pixel * -0.7, outside)
}

// How a surface of this color looks. `tilt` is the way that it slopes down, and how steeply.
pub fn Light.shade(self, color: Rgb, tilt: Vec2) -> Rgb {
  normal = Vec3.of(tilt, 1).normalize_or_zero()
  color * (@sun * saturate(normal.dot(@sunward)) + @sky * (0.4 + normal.z * 0.6))
}

// The sun's reflection in a shiny surface.
pub fn Light.glint(self, tilt: Vec2) -> Rgb {
  halfway = (@sunward + vec3(0, 0, 1)).normalize_or_zero()
  @sun * saturate(Vec3.of(tilt, 1).normalize_or_zero().dot(halfway)).powi(60)
}
