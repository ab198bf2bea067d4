// Draws the mark of a stone that's leaving: a band of orange and white around it, like a lifebuoy.
// The band lies in the water, clear of the stone, and looks the same by day and night.
import shading { Quad, Rgba, Vec2, abs, black, rgb, sin, white }
import ../sea/stone { Berth }
import ./light { Light }

const orange = rgb(1, 0.17, 0.01)

// How much water there is between the stone and the band.
const gap: F32 = 0.9

pub fn quad(leaver: Berth, light: Light) -> Quad {
  Quad.square(leaver.at, leaver.pumice.bound() + gap + half_width(light) * 5)
}

pub fn color_at(leaver: Berth, at: Vec2, light: Light) -> Rgba {
  local = leaver.from_sea(at)
  half = half_width(light)
  off_band = abs(leaver.pumice.outside(local) - gap - half * 1.5) - half

  // The stripes circle the stone as it sails.
  wave = sin(local.y.atan2(local.x + 0.0001) * 12 - light.time * 3)
  stripes = orange.mix(white, light.coverage((0.5 - wave) * local.length() / 12))
  black.mix(stripes, light.coverage(off_band)).with_alpha(light.coverage(off_band - half * 0.5))
}

fn half_width(light: Light) -> F32 { max(light.pixel * 1.5, 0.36) }
