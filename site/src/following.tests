// Where the page shows the one that's followed.
import shading { Camera2d, Vec2, direction, vec2 }
import test_tabs { css, wait }
import ./layout
import ./looking { Viewer, open_sea, twin_sea }
import ./sea/portrait { Outline }
import ./sea/sea { Sea }

with test_tabs

fn outline_of(id: Int, twin: Sea) -> Outline {
  portrait.of(id, twin)?.outline else panic("it has gone")
}

// Its ring is drawn around this pixel, in the window and clear of every panel.
fn expect_ring_at(pixel: Vec2, outline: Outline, zoom: F32, viewer: Viewer) {
  size = viewer.window.size / zoom
  top_left = outline.at - pixel / viewer.pixels * size
  close_up = Viewer { ..viewer, window: Camera2d { top_left, size } }
  radius = outline.radius + 0.4
  for k in 0..12 {
    expect close_up.color_at(outline.at + direction(F32(k) * 0.52) * radius).is_white()
  }

  // The ring's line and its dark edge reach a little farther.
  scale = viewer.pixels.x / size.x
  layout.expect_uncovered(pixel, radius * scale + max(0.088 * scale, 2.2), viewer)
}

test "a barnacle at the top of the sea comes out from behind its card, and the view comes back" {
  set_time_limit(8m)
  (width, height, from, to) =
    each((390, 780, vec2(180, 380), vec2(150, 50)), (1200, 750, vec2(560, 380), vec2(1130, 60)))
  viewer = open_sea(width, height)
  var twin = twin_sea(aspect: F32(width) / F32(height))
  [start, end] = [from, to].map(
    pixel => viewer.window.top_left + pixel / viewer.pixels * viewer.window.size
  ) else panic("there are two")
  viewer.tab.set_gpu_drawing(false)
  viewer.point_at(start)
  viewer.tab.pointer_down()
  viewer.point_at(end)
  wait(4s)
  viewer.tab.pointer_up()
  viewer.tab.click("Pause")
  twin.grab(start)
  twin.drag(end)
  for _ in 0..240 { twin.step() }

  viewer.play_for(48ms)
  places = List.filled_by(30, k => direction(F32(k)) * twin.current.extent * F32(k) / 30)
  whole_sea = places.map(at => viewer.color_at(at))

  // A walker is on the very pixel in one window, so this taps the barnacle that's nearest to it.
  id = twin.population.colonies[0].barnacles.min_by(
    barnacle => (outline_of(barnacle.id, twin).at - end).length()
  )?.id else panic("the stone is bare")
  outline = outline_of(id, twin)
  viewer.tab.set_gpu_drawing(false)
  viewer.point_at(outline.at)
  viewer.tab.pointer_down()
  viewer.tab.pointer_up()
  viewer.play_for(4s)
  expect viewer.tab.texts(css(".story h2")) == ["Barnacle no. {id + 1}"]
  expect_ring_at(viewer.pixels / 2, outline, 3, viewer)

  viewer.tab.set_gpu_drawing(false)
  viewer.tab.click("Stop following")
  viewer.play_for(4s)
  for k, at in places {
    (was, now) = (whole_sea[k], viewer.color_at(at))
    expect (now.r - was.r).abs() + (now.g - was.g).abs() + (now.b - was.b).abs() <= 3
  }
}
