// Draws the ring around the larva that the viewer is following. It's white with a dark edge, so
// that it shows on both water and shells.
import shading { Quad, Rgba, Vec2, abs, gray }
import ../sea/portrait { Outline }
import ./light { Light }

const margin: F32 = 0.4

pub fn quad(outline: Outline, light: Light) -> Quad {
  Quad.square(outline.at, reach(outline, light.pixel))
}

// No part of the ring is farther than this from its center. `pixel` is the width of one.
pub fn reach(outline: Outline, pixel: F32) -> F32 {
  outline.radius + margin + half_width(pixel) * 4
}

pub fn color_at(outline: Outline, at: Vec2, light: Light) -> Rgba {
  off_ring = abs((at - outline.at).length() - outline.radius - margin)
  gray(light.coverage(off_ring - half_width(light.pixel)))
    .with_alpha(light.coverage(off_ring - half_width(light.pixel) * 2.2) * 0.9)
}

fn half_width(pixel: F32) -> F32 { max(pixel, 0.04) }
