// Where the page shows the one that's followed.
import page { Rect }
import shading { Camera2d, Vec2, direction, vec2 }
import test_tabs { css, wait }
import ./overlay { Overlay }
import ./picture/marker
import ./sea/portrait { Outline }
import ./sea/sea { Sea }
import ./testing/fitting { expect_readable, expect_uncovered, promised_windows }
import ./testing/reading { read_title }
import ./testing/twins { outline_of, place_of, twin_sea }
import ./testing/viewer { Viewer }
import ./testing/visits { as_a_stone_sets_off, open_sea }

with test_tabs

// Its ring is drawn around this pixel, in the window and clear of every panel.
fn expect_ring_at(pixel: Vec2, outline: Outline, zoom: F32, viewer: Viewer) {
  size = viewer.window.size / zoom
  top_left = outline.at - pixel / viewer.pixels * size
  close_up = Viewer { ..viewer, window: Camera2d { top_left, size } }
  radius = outline.radius + 0.4
  for k in 0..12 {
    expect close_up.color_at(outline.at + direction(F32(k) * 0.52) * radius).is_white()
  }

  // The ring's line and its dark edge reach a little farther.
  scale = viewer.pixels.x / size.x
  expect_uncovered(pixel, radius * scale + max(0.088 * scale, 2.2), viewer)
}

test "a barnacle at the top of the sea comes out from behind its card, and the view comes back" {
  set_time_limit(8m)
  (width, height, from, to) =
    each((390, 780, vec2(180, 380), vec2(150, 50)), (1200, 750, vec2(560, 380), vec2(1130, 60)))
  viewer = open_sea(width, height)
  var twin = twin_sea(aspect: F32(width) / F32(height))
  [start, end] = [from, to].map(
    pixel => viewer.window.top_left + pixel / viewer.pixels * viewer.window.size
  ) else panic("there are two")
  viewer.tab.set_gpu_drawing(false)
  viewer.start_drag(start, end)
  wait(4s)
  viewer.tab.pointer_up()
  viewer.tab.click("Pause")
  twin.grab(start)
  twin.drag(end)
  for _ in 0..240 { twin.step() }

  viewer.play_for(48ms)
  places = List.filled_by(30, k => direction(F32(k)) * twin.current.extent * F32(k) / 30)
  whole_sea = places.map(at => viewer.color_at(at))

  // A walker is on the very pixel in one window, so this taps the barnacle that's nearest to it.
  id = twin.population.colonies[0].barnacles.min_by(
    barnacle => (place_of(barnacle.id, twin) - end).length()
  )?.id else panic("the stone is bare")
  outline = outline_of(id, twin)
  viewer.tab.set_gpu_drawing(false)
  viewer.click(outline.at)
  viewer.play_for(4s)
  expect read_title(viewer.tab) == "Barnacle no. {id + 1}"
  expect_ring_at(viewer.pixels / 2, outline, 3, viewer)

  viewer.tab.set_gpu_drawing(false)
  viewer.tab.click("Stop following")
  viewer.play_for(4s)
  for k, at in places {
    (was, now) = (whole_sea[k], viewer.color_at(at))
    expect (now.r - was.r).abs() + (now.g - was.g).abs() + (now.b - was.b).abs() <= 3
  }
}

// The camera's own sums say where to look for the ring. Whether it's there, and whether anything
// covers it, are read from the page.
fn expect_in_plain_sight(outline: Outline, zoom: F32, viewer: Viewer) {
  panels = overlay.selectors.map(selector => {
    box = viewer.tab.bounding_box(css(selector))
    Rect { x: box.x, y: box.y, width: box.width, height: box.height }
  })

  (width, height) = (whole(viewer.pixels.x), whole(viewer.pixels.y))
  pixel = viewer.window.size.y / zoom / viewer.pixels.y
  reach = whole(marker.reach(outline, pixel) / pixel)
  expect_ring_at(Overlay { width, height, panels }.place_for(reach + 3), outline, zoom, viewer)
}

fn whole(pixels: F32) -> Int { pixels.ceil().to_int() else panic("{pixels} isn't a number") }

test "on a phone, a walker, its card and the warning of a leaving stone are all in plain sight" {
  set_time_limit(12m)
  (width, height) = each((320, 568), (390, 780))
  (viewer, opened) = as_a_stone_sets_off(width, height)
  var twin = copy opened
  viewer.tab.click("Follow a larva")
  id = portrait.worth_following(twin, none) else panic("the sea is empty")
  wait(4s)
  for _ in 0..240 { twin.step() }
  viewer.tab.click("Pause")
  viewer.play_for(48ms)

  expect read_title(viewer.tab) == "Larva no. {(id + 1).with_commas()}"
  expect viewer.tab.count(css(".story dl")) == 1
  expect viewer.tab.has_text(css(".caption"), "Catch it to keep it.")
  for words in [".caption", ".story"] { expect_readable(words, viewer.tab, width, height) }
  expect_in_plain_sight(outline_of(id, twin), 3, viewer)
}

test "the largest barnacle, at the closest zoom, is clear of a card and a warning in every window" {
  set_time_limit(64m)
  (opened, twin) = as_a_stone_sets_off()
  var viewer = copy opened
  largest = twin.population.colonies[0].barnacles.max_by(barnacle => barnacle.radius)
    else panic("the stone is bare")
  expect largest.radius > 160

  // A tap would catch the stone, and so end the warning.
  viewer.tab.click("Pause")
  viewer.tab.focus(css("canvas"))
  viewer.move_sight(place_of(largest.id, twin))
  viewer.tab.press("enter")
  for _ in 0..2 { viewer.tab.click("Zoom in") }
  expect read_title(viewer.tab) == "Barnacle no. {(largest.id + 1).with_commas()}"

  for (width, height) in promised_windows {
    viewer.tab.set_gpu_drawing(false)
    viewer.resize(width, height)
    viewer.play_for(4s)
    expect viewer.tab.has_text(css(".caption"), "Catch it to keep it.")
    expect_in_plain_sight(outline_of(largest.id, twin), 8, viewer)
  }
}
