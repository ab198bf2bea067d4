// Draws a wake's ripples and bubbles.
import shading { Quad, Rgba, Vec2, rgb, rgba, sin, smoothstep }
import ../sea/wake { Bubble, Ripple }
import ./light { Light }

// A ripple is a short train of waves, which reaches this far to each side of its radius.
const half_width: F32 = 3

pub fn ripple_quad(ripple: Ripple) -> Quad { Quad.square(ripple.at, ripple.radius + half_width) }

// The slope that a ripple adds to the surface, in red and green.
pub fn ripple_slope(ripple: Ripple, at: Vec2) -> Rgba {
  ahead = (at - ripple.at).length() - ripple.radius
  strength = ripple.height * ripple.life * ripple.life * smoothstep(1, 0.93, ripple.life)
  wave = sin(ahead * 2.4) * smoothstep(half_width, 0, ahead.abs()) * strength
  slope = (at - ripple.at).normalize_or_zero() * wave
  rgba(slope.x, slope.y, 0, 0)
}

pub fn bubble_quad(bubble: Bubble) -> Quad { Quad.square(bubble.at, bubble.radius + 0.2) }

pub fn bubble_color(bubble: Bubble, at: Vec2, light: Light) -> Rgba {
  outside = (at - bubble.at).length() - bubble.radius
  film = light.coverage(outside) * (0.1 + smoothstep(-0.12, 0, outside) * 0.45)

  // At night, stirred water glows.
  color = light.shade(rgb(0.6, 1.1, 1.3), Vec2.zero()) + rgb(0, 1.2, 1.5) * light.night
  color.with_alpha(film * smoothstep(0, 0.7, bubble.life))
}
