// Whatever a pointer can do in the sea, the keys can too.
import shading { Vec2, vec2 }
import test_tabs { css, wait }
import ./sea/pumice { point_of }
import ./testing/reading { is_holding, read_title }
import ./testing/twins { twin_sea }
import ./testing/viewer { Viewer }
import ./testing/visits { as_a_stone_sets_off, open_sea }

with test_tabs

// The canvas is the first stop for Tab, and the sight starts in its middle.
fn with_sea_focused() -> Viewer {
  viewer = open_sea(is_drawn: false)
  viewer.tab.press("tab")
  expect viewer.tab.is_focused(css("canvas"))
  viewer
}

test "the keys drag a stone, and let go of it" {
  set_time_limit(4m)
  viewer = with_sea_focused()
  (from, to) = (twin_sea().raft.stones[1].at, vec2(-25, -33))
  viewer.move_sight(from)
  viewer.tab.press("space")
  viewer.move_sight(to - from)
  wait(1500ms)
  viewer.tab.press("space")
  viewer.move_sight(from - to)
  viewer.play_for(1s)
  expect viewer.color_at(to).is_stone() and viewer.color_at(from + 4).is_water()
}

test "the keys catch a stone that's leaving, and it's let go when the focus moves on" {
  set_time_limit(8m)
  (viewer, twin) = as_a_stone_sets_off()
  (tab, aboard) = (viewer.tab, twin.population.colonies[0].barnacles.size)
  expect tab.has_text(css(".caption"), "sailing on with {aboard} barnacles")

  tab.focus(css("canvas"))
  viewer.move_sight(twin.raft.stones[0].at)
  tab.press("space")
  wait(100ms)
  expect not tab.has_text(css(".caption"), "sailing on")
  expect is_holding(tab)
  tab.press("tab")
  expect not is_holding(tab)
}

test "the keys follow the very barnacle that they're aimed at" {
  set_time_limit(4m)
  var viewer = with_sea_focused()
  viewer.tab.click("Pause")
  viewer.tab.focus(css("canvas"))
  for _ in 0..2 { viewer.tab.press("+") }
  viewer.window = shading.Camera2d { top_left: vec2(-20, -12.5), size: vec2(40, 25) }

  twin = twin_sea()
  barnacle = twin.population.colonies[0].barnacles[each(0, 20, 40)]
  viewer.move_sight(twin.raft.stones[0].to_sea(point_of(barnacle.spot)))
  viewer.tab.press("enter")
  expect read_title(viewer.tab) == "Barnacle no. {barnacle.id + 1}"
}

test "the keys look around, when the sight is pushed against the window's edge" {
  set_time_limit(4m)
  var viewer = with_sea_focused()
  viewer.tab.click("Pause")
  viewer.tab.press_in(css("canvas"), "+")
  viewer.window = shading.Camera2d { top_left: vec2(-80, -25), size: vec2(80, 50) }
  viewer.move_sight(vec2(-90, 0))
  viewer.play_for(48ms)
  stone = twin_sea().raft.stones[1]
  expect viewer.color_at(stone.at + vec2(4, 6)).is_stone()
  expect viewer.color_at(stone.at + vec2(-25, 10)).is_water()
  expect viewer.tab.bounding_box(css(".sight")).x < 24.0
}

test "someone who clicks the sea and presses Escape isn't shown the sight" {
  set_time_limit(4m)
  viewer = open_sea(is_drawn: false)
  viewer.click(Vec2.zero())
  expect viewer.tab.count(css(".story")) == 1
  viewer.tab.press("escape")
  expect viewer.tab.count(css(".story")) == 0 and not viewer.tab.is_visible(css(".sight"))
  expect with_sea_focused().tab.is_visible(css(".sight"))
}
