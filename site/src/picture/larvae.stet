// Draws larvae. Each is a glassy seed with an eye, two feelers, and a drop of oil that it lives on.
import graphics { Fragment }
import shading {
  Quad, Rgb, Rgba, Vec2, abs, cos, rgb, saturate, sign, sin, smoothstep, vec2, white,
}
import ../sea/sea { Sea }
import ./light { Light }

const half_length: F32 = 0.42

// How far the glow around a larva reaches, in half lengths.
const glow_reach: F32 = 3.2

// `vigor` is the share of its energy that's left.
pub data Figure { at: Vec2, heading: Vec2, vigor: F32, opacity: F32, phase: F32 }

// Those `below` pass under the stones. Those `above` are walking on one, or have just left it.
pub data Layers { below: List<Figure> = [], above: List<Figure> = [] }

pub fn layers(sea: Sea) -> Layers {
  var figures = Layers {}
  for id, larva in sea.population.larvae {
    (at, heading) = sea.pose(larva)
    vigor = larva.reserve.share_left()

    // A larva fades in as it rises, and fades out as it sinks at the end.
    var figure = Figure {
      at,
      heading,
      vigor,
      opacity: smoothstep(0, 0.05, vigor),
      phase: F32(id % 97),
    }

    var is_below = false
    if larva.activity is :drifting(swim) {
      figure.opacity *= saturate(1 - swim.depth)
      is_below = swim.passes_under_stones()
    }

    if is_below { figures.below.push(figure) } else { figures.above.push(figure) }
  }

  figures
}

// Gold when it's fresh, then coral, and violet when it's nearly spent.
pub fn tint(vigor: F32) -> Rgb {
  rgb(0.26, 0.2, 1.0)
    .mix(rgb(1.0, 0.2, 0.24), smoothstep(0.15, 0.42, vigor))
    .mix(rgb(1.0, 0.62, 0.1), smoothstep(0.42, 0.72, vigor))
}

pub fn Figure.quad(self) -> Quad {
  across = @heading * (half_length * glow_reach)
  Quad { center: @at, across, down: across.perpendicular() }
}

// The color is premultiplied, so the body covers the water while its glow adds to it.
pub fn Figure.color_at(self, pixel: Fragment, light: Light) -> Rgba {
  // This is measured in half lengths, with the head toward +x.
  at = (pixel.uv * 2 - 1) * glow_reach
  outside = abs(at.y) - (1 - at.x * at.x) * (0.42 + at.x * 0.12)
  body = light.coverage(outside * half_length) * smoothstep(1.3, 1.0, abs(at.x))
  limbs = @limbs(at, light) * (1 - body)
  glow =
    smoothstep(glow_reach, 0, at.length()).powi(3) * (0.04 + @vigor * 0.08 + light.night * 0.04)

  color = @flesh(at, outside, light) * body + tint(@vigor) * (limbs + glow)
  shadow = smoothstep(1.5, 0.5, (at * vec2(1, 1.5)).length()) * 0.7
  color.with_alpha(max(body * 0.9 + limbs, shadow)) * @opacity
}

fn Figure.flesh(self, at: Vec2, outside: F32, light: Light) -> Rgb {
  oil = light.coverage(((at - vec2(0.3, 0)).length() - 0.3 * @vigor) * half_length)
  eye = smoothstep(0.1, 0.06, (at - vec2(-0.15, 0.08)).length()) * close_up(light)
  shell = tint(@vigor) * (0.55 + smoothstep(-0.25, 0, outside) * 0.45)
  shell.mix(tint(@vigor).mix(white, 0.55), oil) * (1 - eye * 0.9)
}

// Two feelers step in front, and a brush of legs beats behind.
fn Figure.limbs(self, at: Vec2, light: Light) -> F32 {
  beat = sin(light.time * 11 + @phase)
  feeler_length = 1.55 + beat * 0.2 * sign(at.y)
  feelers = smoothstep(0.07, 0.02, abs(abs(at.y) - (at.x - 0.7) * 0.4))
    * smoothstep(feeler_length, feeler_length - 0.1, at.x)
  fan = (at.y + beat * 0.1 * (at.x + 0.6)) / max(-0.3 - at.x, 0.2)
  legs =
    saturate(cos(fan * 28)) * smoothstep(0.4, 0.3, abs(fan)) * smoothstep(0.8, 0, abs(at.x + 0.9))
  max(feelers, legs) * 0.6 * close_up(light)
}

// Fine details are left out until they're large enough not to flicker.
fn close_up(light: Light) -> F32 { smoothstep(0.09, 0.04, light.pixel) }
