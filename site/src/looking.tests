// Helpers for tests that look at the page's picture.
import shading { Camera2d, Vec2, vec2 }
import test_tabs { BrowserTab, css, open_blank_tab, wait }
import ./rules/population { Census }
import ./sea/sea { Sea }

// `window` is the part of the sea that the tab should be showing, and `pixels` is the tab's size.
pub data Viewer { tab: BrowserTab, window: Camera2d, pixels: Vec2 }

pub fn open_sea(width: Int = 480, height: Int = 300) -> Viewer {
  tab = open_blank_tab()
  tab.add_gpu()
  tab.resize(width, height)
  tab.visit("/")
  wait(50ms)
  pixels = vec2(F32(width), F32(height))
  Viewer { tab, window: whole_sea(pixels), pixels }
}

// The sea takes the window's shape, and keeps its area.
fn whole_sea(pixels: Vec2) -> Camera2d {
  size = pixels * (16_000 / (pixels.x * pixels.y)).sqrt()
  Camera2d { top_left: size / -2, size }
}

// The page always begins with the same sea, so a twin of it says where to look for things. Three
// ticks pass in `open_sea`.
pub fn twin_sea(more_ticks: Int = 0, aspect: F32 = 1.6) -> Sea {
  var twin = Sea(1, aspect)
  for _ in 0..3 + more_ticks { twin.step() }
  twin
}

// The page and its twin, within a second of when the first stone to be finished sets off. It's the
// founders' stone, which is near the middle.
pub fn as_a_stone_sets_off(width: Int = 480, height: Int = 300) -> (Viewer, Sea) {
  var viewer = open_sea(width, height), twin = twin_sea(aspect: F32(width) / F32(height))
  viewer.tab.set_gpu_drawing(false)
  viewer.tab.set_frame_rate(10)
  while not twin.raft.stones[0].is_leaving {
    wait(1s)
    for _ in 0..60 { twin.step() }
  }

  viewer.tab.set_frame_rate(60)
  (viewer, twin)
}

// The figures that the page should show for this sea.
pub fn tally_of(sea: Sea) -> List<Text> {
  Census { drifting, exploring, settled, lost, released } = sea.population.census()
  [drifting, exploring, settled, lost, released].map(count => count.with_commas())
}

// Drawing is slow in a test, so this draws only the last frames.
pub fn Viewer.play_for(self, time: Duration) {
  @tab.set_gpu_drawing(false)
  wait(time - 48ms)
  @tab.set_gpu_drawing(true)
  wait(48ms)
}

pub fn Viewer.resize(edit self, width: Int, height: Int) {
  @tab.resize(width, height)
  @pixels = vec2(F32(width), F32(height))
  @window = whole_sea(@pixels)
}

fn Viewer.pixel_of(self, at: Vec2) -> (F64, F64) {
  pixel = (at - @window.top_left) / @window.size * @pixels
  (F64(pixel.x), F64(pixel.y))
}

pub fn Viewer.shows(self, at: Vec2) -> Bool {
  (x, y) = @pixel_of(at)
  0.0 <= x < F64(@pixels.x) and 0.0 <= y < F64(@pixels.y)
}

pub fn Viewer.point_at(self, at: Vec2) {
  (x, y) = @pixel_of(at)
  @tab.point_at(css("canvas"), x, y)
}

// Spreads two fingers about a place, far enough to zoom all the way in from all the way out.
pub fn Viewer.zoom_in_on(edit self, at: Vec2) {
  (x, y) = @pixel_of(at)
  @tab.finger_down(css("canvas"), x - 4.0, y, finger: 1)
  @tab.finger_down(css("canvas"), x + 4.0, y, finger: 2)
  @tab.finger_move(css("canvas"), x - 32.0, y, finger: 1)
  @tab.finger_move(css("canvas"), x + 32.0, y, finger: 2)
  @tab.finger_up(finger: 1)
  @tab.finger_up(finger: 2)
  @window = Camera2d { top_left: at + (@window.top_left - at) / 8, size: @window.size / 8 }
  @play_for(48ms)
}

pub data Color { r: Int, g: Int, b: Int }

pub fn Viewer.color_at(self, at: Vec2) -> Color {
  (x, y) = @pixel_of(at)
  seen = @tab.color_at(css("canvas"), x, y)
  Color { r: seen.r, g: seen.g, b: seen.b }
}

pub fn Color.is_water(self) -> Bool { @r < 50 and @b > @r + 30 }

pub fn Color.is_gold(self) -> Bool { @r > 150 and @g > 120 and @r > @b + 25 }

pub fn Color.is_orange(self) -> Bool { @r > 240 and 100 < @g < 130 and @b < 50 }

pub fn Color.is_violet(self) -> Bool { @r > 70 and @b > @g + 40 }

pub fn Color.is_white(self) -> Bool { @r > 190 and @g > 190 and @b > 190 }

pub fn Color.is_green(self) -> Bool { @g > 170 and @g > @r + 60 and @g > @b }

// Rough pumice is warm, and glass is dark gray. Neither is as blue as the water.
pub fn Color.is_stone(self) -> Bool { 15 < @r < 190 and @b < @r + 25 }
