// Opening the page, and letting time pass. A page test starts from one of these.
import test_tabs { BrowserTab, wait }
import ../sea/sea { Sea }
import ./twins { twin_sea }
import ./viewer { Viewer }

// Drawing is slow in a test. If the sea isn't drawn, it still runs, and `Viewer.play_for` draws it.
pub fn open_sea(
  width: Int = 480,
  height: Int = 300,
  is_drawn: Bool = true,
  has_touch_screen: Bool = false,
) -> Viewer {
  viewer = Viewer(width, height)
  if has_touch_screen { viewer.tab.add_touch_screen() }
  viewer.tab.set_gpu_drawing(is_drawn)
  viewer.tab.visit("/")
  wait(50ms)
  viewer
}

pub fn open_touch_screen(width: Int, height: Int) -> BrowserTab {
  open_sea(width, height, is_drawn: false, has_touch_screen: true).tab
}

// The GPU is missing for the first second, and the page finds it a second after that.
pub fn open_before_the_gpu(width: Int, height: Int) -> Viewer {
  viewer = Viewer(width, height)
  viewer.tab.lose_gpu(missing_for: 1s)
  viewer.tab.set_gpu_drawing(false)
  viewer.tab.visit("/")
  expect viewer.tab.is_visible("This page needs a browser that has WebGPU.")
  viewer
}

// Runs every tick of these seconds, in fewer frames.
pub fn fast_forward(seconds: Int, tab: BrowserTab) {
  tab.set_frame_rate(10)
  wait(1s * (seconds - 1))
  tab.set_frame_rate(60)
  wait(1s)
}

// The page as it is this many seconds after it opened, paused and not drawn.
pub fn left_alone_for(
  seconds: Int,
  width: Int = 1200,
  height: Int = 750,
  has_touch_screen: Bool = false,
) -> Viewer {
  viewer = open_sea(width, height, is_drawn: false, has_touch_screen: has_touch_screen)
  fast_forward(seconds, viewer.tab)
  viewer.tab.click("Pause")
  viewer
}

// The page and its twin, within a second of when the first stone to be finished sets off. It's the
// founders' stone, which is near the middle.
pub fn as_a_stone_sets_off(width: Int = 480, height: Int = 300) -> (Viewer, Sea) {
  viewer = open_sea(width, height, is_drawn: false)
  var twin = twin_sea(aspect: F32(width) / F32(height))
  viewer.tab.set_frame_rate(10)
  while not twin.raft.stones[0].is_leaving {
    wait(1s)
    for _ in 0..60 { twin.step() }
  }

  viewer.tab.set_frame_rate(60)
  (viewer, twin)
}
