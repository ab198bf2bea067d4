// The most green in any of the manta's pixels along a line from its head to its tail, at this share
// of the way out along a wing. `stretch` is how far the line goes each way, in half spans.
fn greenest(out: F32, stretch: F32, light: Light) -> F32 {
  colors = List.filled_by(401, k => {
    at = vec2(F32(k - 200) / 200 * stretch, out)
    color_at((at / tail_end + 1) / 2, light)
  })

  colors.map(color => color.g * color.a).max() else panic("there are no pixels")
}

test "at night the manta's outline glows, and its back stays dark" {
  (noon, midnight, out) = (Light(0, 0.01), Light(75 * 60, 0.01), F32(0.7))
  expect greenest(out, 1, midnight) > 0.06 and greenest(out, 1, noon) < 0.04
  expect greenest(0.3, 0.05, midnight) < 0.01
}
