// Pressing by pixel of the window, and by key. To aim at a place in the sea, use a `Viewer`, and
// for a button, the tab's own `click`.
import test_tabs { BrowserTab, css, wait }

pub type Hand = mouse | finger

pub fn Hand.down(self, at: (F64, F64), tab: BrowserTab) {
  (front, x, y) = in_front(at, tab)
  if self == :finger { return tab.finger_down(front, x, y) }
  tab.point_at(front, x, y)
  tab.pointer_down()
}

pub fn Hand.move(self, to: (F64, F64), tab: BrowserTab) {
  (front, x, y) = in_front(to, tab)
  if self == :finger { return tab.finger_move(front, x, y) }
  tab.point_at(front, x, y)
}

pub fn Hand.up(self, tab: BrowserTab) {
  if self == :finger { tab.finger_up() } else { tab.pointer_up() }
}

pub fn Hand.press(self, at: (F64, F64), tab: BrowserTab) {
  @down(at, tab)
  @up(tab)
}

pub fn Hand.press_twice(self, at: (F64, F64), tab: BrowserTab) {
  @press(at, tab)
  wait(150ms)
  @press(at, tab)
}

// Puts two fingers down, moves the second, and lifts them both.
pub fn pinch(first: (F64, F64), second: (F64, F64), to: (F64, F64), tab: BrowserTab) {
  tab.finger_down(css("html"), first.0, first.1, finger: 1)
  tab.finger_down(css("html"), second.0, second.1, finger: 2)
  tab.finger_move(css("html"), to.0, to.1, finger: 2)
  for finger in [1, 2] { tab.finger_up(finger: finger) }
}

pub fn middle_of(target: Str, tab: BrowserTab) -> (F64, F64) {
  box = tab.bounding_box(target)
  (box.x + box.width / 2, box.y + box.height / 2)
}

// The mouse stays where it is, so this goes to whatever is there by now.
pub fn click_in_place(tab: BrowserTab) {
  tab.pointer_down()
  tab.pointer_up()
}

// A step needs a target, so a place in the window is given by the front dialog or the whole page.
// The press then goes to whatever is there.
fn in_front(at: (F64, F64), tab: BrowserTab) -> (Text, F64, F64) {
  front = css([".large", "dialog"].first_where(layer => tab.count(css(layer)) == 1) else "html")
  box = tab.bounding_box(front)
  (front, at.0 - box.x, at.1 - box.y)
}

// No step can aim there, so a test has to leave the mouse where a backdrop is about to be.
pub fn is_on_backdrop(x: F64, y: F64, tab: BrowserTab) -> Bool {
  box = tab.bounding_box(in_front((x, y), tab).0)
  not (box.x < x < box.x + box.width and box.y < y < box.y + box.height)
}

pub fn tab_to(control: Str, tab: BrowserTab) {
  for _ in 0..20 {
    if not tab.is_focused(control) { tab.press("tab") }
  }

  expect tab.is_focused(control)
}
