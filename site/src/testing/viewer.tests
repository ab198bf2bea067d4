// A tab with a GPU, which a test aims at and looks at by places in the sea.
import shading { Camera2d, Vec2, vec2 }
import test_tabs { BrowserTab, css, open_blank_tab, wait }
import ./hands { click_in_place }
import ./looking { Color }

// `window` is the part of the sea that the tab should be showing, and `pixels` is the tab's size.
pub data Viewer { tab: BrowserTab, window: Camera2d, pixels: Vec2 }

// Its tab is still blank. The functions in visits.tests open the page in one.
pub fn Viewer.new(width: Int, height: Int) -> Viewer {
  tab = open_blank_tab()
  tab.add_gpu()
  tab.resize(width, height)
  pixels = vec2(F32(width), F32(height))
  Viewer { tab, window: whole_sea(pixels), pixels }
}

// The sea takes the window's shape, and keeps its area.
fn whole_sea(pixels: Vec2) -> Camera2d {
  size = pixels * (16_000 / (pixels.x * pixels.y)).sqrt()
  Camera2d { top_left: size / -2, size }
}

// Drawing is slow in a test, so this draws only the last frames.
pub fn Viewer.play_for(self, time: Duration) {
  @tab.set_gpu_drawing(false)
  wait(time - 48ms)
  @tab.set_gpu_drawing(true)
  wait(48ms)
}

pub fn Viewer.resize(edit self, width: Int, height: Int) {
  @tab.resize(width, height)
  @pixels = vec2(F32(width), F32(height))
  @window = whole_sea(@pixels)
}

fn Viewer.pixel_of(self, at: Vec2) -> (F64, F64) {
  pixel = (at - @window.top_left) / @window.size * @pixels
  (F64(pixel.x), F64(pixel.y))
}

pub fn Viewer.shows(self, at: Vec2) -> Bool {
  (x, y) = @pixel_of(at)
  0.0 <= x < F64(@pixels.x) and 0.0 <= y < F64(@pixels.y)
}

pub fn Viewer.point_at(self, at: Vec2) {
  (x, y) = @pixel_of(at)
  @tab.point_at(css("canvas"), x, y)
}

// This fails if a panel covers the place.
pub fn Viewer.click(self, at: Vec2) {
  @point_at(at)
  click_in_place(@tab)
}

// The mouse's button stays down.
pub fn Viewer.start_drag(self, from: Vec2, to: Vec2) {
  @point_at(from)
  @tab.pointer_down()
  @point_at(to)
}

// Each press moves the sight by a hundredth of the window's diagonal.
pub fn Viewer.move_sight(self, by: Vec2) {
  presses = (by / @window.size.length() * 100).map(count => count.round())
  for (count, key) in [
    (presses.x, "right"),
    (-presses.x, "left"),
    (presses.y, "down"),
    (-presses.y, "up"),
  ] {
    for _ in 0..count.to_int_clamped(0, 200) { @tab.press(key) }
  }
}

// Spreads two fingers about a place, far enough to zoom all the way in from all the way out.
pub fn Viewer.zoom_in_on(edit self, at: Vec2) {
  (x, y) = @pixel_of(at)
  @tab.finger_down(css("canvas"), x - 4.0, y, finger: 1)
  @tab.finger_down(css("canvas"), x + 4.0, y, finger: 2)
  @tab.finger_move(css("canvas"), x - 32.0, y, finger: 1)
  @tab.finger_move(css("canvas"), x + 32.0, y, finger: 2)
  @tab.finger_up(finger: 1)
  @tab.finger_up(finger: 2)
  @window = Camera2d { top_left: at + (@window.top_left - at) / 8, size: @window.size / 8 }
  @play_for(48ms)
}

pub fn Viewer.color_at(self, at: Vec2) -> Color {
  (x, y) = @pixel_of(at)
  seen = @tab.color_at(css("canvas"), x, y)
  Color { r: seen.r, g: seen.g, b: seen.b }
}
