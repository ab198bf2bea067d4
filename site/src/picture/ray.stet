// Draws the manta ray. It's measured in half spans, with its head toward +x, and is the same on
// both sides.
import shading { Quad, Rgba, Vec2, abs, noise, rgb, saturate, sin, smoothstep, vec2 }
import ../sea/manta { Manta, half_span }
import ./light { Light }

const tail_end: F32 = 1.3

pub fn quad(ray: Manta) -> Quad {
  across = ray.heading * (half_span * tail_end)
  Quad { center: ray.at, across, down: across.perpendicular() }
}

// `uv` runs from (0, 0) to (1, 1) across the quad.
pub fn color_at(uv: Vec2, light: Light) -> Rgba {
  at = (uv * 2 - 1) * tail_end

  // A wing looks shorter as it curls, and each beat travels from its front to its back.
  beat = sin(light.time * 1.5 + at.x * 2.5 - abs(at.y) * 1.2)
  folded = vec2(at.x + beat * at.y * at.y * 0.07, abs(at.y) * (1 + beat * abs(at.y) * 0.14))
  outside = min(min(wings(folded), head_fin(folded)), tail(at, light.time))

  hump = smoothstep(0.45, 0, (folded * vec2(0.6, 1.5)).length())
  sheen = 0.05 + hump * 0.12 + beat * folded.y * 0.07 + smoothstep(-0.04, 0, outside) * 0.06
  color =
    light.deep * 0.45 + light.shallow * sheen + (light.shallow + light.sky * 0.2) * markings(folded)

  // At night it's outlined by the plankton that it disturbs.
  sparks = smoothstep(-0.035, 0, outside) * noise(at * 30 + vec2(light.time * 5, 0)) * light.night
  (color + rgb(0, 0.22, 0.3) * sparks).with_alpha(smoothstep(0.008, -0.008, outside) * 0.92)
}

// These three give roughly how far a point is outside a part of the body.
fn wings(at: Vec2) -> F32 {
  leading = 0.47 - at.y * 0.36 - at.y * at.y * 0.36 + smoothstep(0.22, 0.1, at.y) * 0.04
  trailing = -0.52 + at.y * 1.02 - at.y * at.y * 0.75
  max(at.x - min(leading, 0.47), trailing - at.x) * 0.8
}

fn head_fin(at: Vec2) -> F32 {
  along = saturate((at.x - 0.42) / 0.19)
  (at - vec2(0.42 + along * 0.19, 0.13 + sin(along * 3.6) * 0.02)).length() - 0.034 + along * 0.016
}

fn tail(at: Vec2, time: F32) -> F32 {
  along = saturate((-0.45 - at.x) / 0.8)
  (at - vec2(-0.45 - along * 0.8, sin(along * 4 - time * 1.5) * along * 0.05)).length()
    - 0.016 * (1 - along)
}

// The pale patches on its shoulders.
fn markings(at: Vec2) -> F32 {
  swept_back = at.x + at.y * 0.55 + noise(at * 24) * 0.03
  smoothstep(0.2, 0.39, swept_back) * smoothstep(0.41, 0.39, swept_back)
    * smoothstep(0.06, 0.12, at.y) * smoothstep(0.6, 0.15, at.y) * 0.45
}
