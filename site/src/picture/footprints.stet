// Draws footprints: a glowing dab from each of a larva's two feelers, for each stride.
import graphics { Fragment }
import shading { Quad, Rgba, Vec2, rgb, vec2 }
import ../sea/pumice { point_of }
import ../sea/sea { Sea }
import ./light { Light }

const scent = rgb(0.1, 0.9, 0.65)

// `half_stride` reaches from the middle of the stride to its end.
pub data Track { at: Vec2, half_stride: Vec2, freshness: F32 }

pub fn tracks(sea: Sea) -> List<Track> {
  sea.raft.stones.flat_map(stone => stone.trail.footprints.map(print => {
    (from, to) = (stone.to_sea(point_of(print.from)), stone.to_sea(point_of(print.spot)))
    Track {
      at: from.mix(to, 0.5),
      half_stride: (to - from) / 2,
      freshness: stone.trail.freshness(print),
    }
  }))
}

pub fn Track.quad(self) -> Quad {
  Quad { center: @at, across: @half_stride, down: @half_stride.perpendicular() }
}

pub fn Track.color_at(self, pixel: Fragment, light: Light) -> Rgba {
  (at, foot) = (pixel.uv - 0.5, vec2(0.25, 0.08))
  distance = min((at - foot).length(), (at + foot).length())
  scent.with_alpha(light.coverage(distance - 0.08) * @freshness * 0.8)
}
