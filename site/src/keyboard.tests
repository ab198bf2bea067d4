// Whatever a pointer can do in the sea, the keys can too.
import shading { Vec2, vec2 }
import test_tabs { css, wait }
import ./looking { Viewer, open_sea, twin_sea }

with test_tabs

// The canvas is the first stop for Tab, and the sight starts in its middle.
fn with_sea_focused() -> Viewer {
  viewer = open_sea()
  viewer.tab.set_gpu_drawing(false)
  viewer.tab.press("tab")
  expect viewer.tab.is_focused(css("canvas"))
  viewer
}

// Each press moves the sight by a hundredth of the window's diagonal.
fn move_sight(viewer: Viewer, by: Vec2) {
  presses = (by / viewer.window.size.length() * 100).map(count => count.round())
  for (count, key) in [
    (presses.x, "right"),
    (-presses.x, "left"),
    (presses.y, "down"),
    (-presses.y, "up"),
  ] {
    for _ in 0..count.to_int_clamped(0, 200) { viewer.tab.press(key) }
  }
}

test "the keys drag a stone, and let go of it" {
  set_time_limit(4m)
  viewer = with_sea_focused()
  (from, to) = (twin_sea().raft.stones[1].at, vec2(-25, -33))
  move_sight(viewer, from)
  viewer.tab.press("space")
  move_sight(viewer, to - from)
  wait(1500ms)
  viewer.tab.press("space")
  move_sight(viewer, from - to)
  viewer.play_for(1s)
  expect viewer.color_at(to).is_stone() and viewer.color_at(from + 4).is_water()
}
