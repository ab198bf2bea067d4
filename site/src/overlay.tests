type Length = Int where 0 <= it <= 24

fn is_clear(overlay: Overlay, at: Vec2, reach: Int) -> Bool {
  (x, y, far) = (F64(at.x), F64(at.y), F64(reach))
  far <= x <= F64(overlay.width) - far
    and far <= y <= F64(overlay.height) - far
    and overlay.panels.all(
      panel => x + far <= panel.x
        or x - far >= panel.x + panel.width
        or y + far <= panel.y
        or y - far >= panel.y + panel.height
    )
}

test "no pixel that's clear of the panels is nearer to the middle than the place that's chosen" (
  boxes: [(Length, Length, Length, Length); 3],
) {
  panels = boxes.map(((x, y, across, down)) => Rect {
    x: F64(x) - 0.25,
    y: F64(y) - 0.25,
    width: F64(across + 1),
    height: F64(down + 1),
  })

  overlay = Overlay { width: 32, height: 24, panels }
  pixels = List.filled_by(33 * 25, k => vec2(F32(k % 33), F32(k / 33)))
  place = overlay.place_for(6)

  // A smaller reach only counts if there's no room for a larger one.
  for reach in reverse 1..=6 {
    distances =
      pixels.filter(at => is_clear(overlay, at, reach)).map(at => (at - vec2(16, 12)).length())
    nearest = distances.min() else continue
    expect is_clear(overlay, place, reach) and (place - vec2(16, 12)).length() == nearest
    return
  }
}
