// What one tap does, and what a double does.
import test_tabs { BrowserTab, css, role, wait }
import ./panels/log { run_for }

with test_tabs

// Places are measured in this, so that a press goes to whatever is there at the time.
fn whole_window() -> Text { css("html") }

fn open_touch_screen(width: Int, height: Int) -> BrowserTab {
  tab = test_tabs.open_blank_tab()
  tab.add_touch_screen()
  tab.add_gpu()
  tab.set_gpu_drawing(false)
  tab.resize(width, height)
  tab.visit("/")
  wait(50ms)
  tab
}

type Hand = mouse | finger

fn Hand.down(self, at: (F64, F64), tab: BrowserTab) {
  if self == :finger { return tab.finger_down(whole_window(), at.0, at.1) }
  @move(at, tab)
  tab.pointer_down()
}

fn Hand.move(self, to: (F64, F64), tab: BrowserTab) {
  if self == :finger { return tab.finger_move(whole_window(), to.0, to.1) }
  tab.point_at(whole_window(), to.0, to.1)
}

fn Hand.up(self, tab: BrowserTab) {
  if self == :finger { tab.finger_up() } else { tab.pointer_up() }
}

fn Hand.press(self, at: (F64, F64), tab: BrowserTab) {
  @down(at, tab)
  @up(tab)
}

fn title(tab: BrowserTab) -> Text? { tab.texts(css(".story h2")).first() }

fn settled(tab: BrowserTab) -> Text { tab.texts(css(".tally dd"))[2] }

fn is_paused(tab: BrowserTab) -> Bool { tab.count(css(`[aria-label="Resume"]`)) == 1 }

// ## One tap

fn with_a_stone_dragged(width: Int, height: Int, from: (F64, F64), to: (F64, F64)) -> BrowserTab {
  tab = open_touch_screen(width, height)
  run_for(5, tab)
  Hand.finger.down(from, tab)
  Hand.finger.move(to, tab)
  wait(2s)
  Hand.finger.up(tab)
  tab
}

test "a tap where “Stick here” is about to appear only follows the larva" {
  set_time_limit(4m)
  tab = with_a_stone_dragged(390, 844, (270, 175), (325, 80))
  tab.tap("Pause")
  Hand.finger.press((325, 80), tab)
  expect title(tab) == "Larva no. 160" and tab.texts(css(".story b")) == ["79", "71", "52"]
  expect is_paused(tab) and settled(tab) == "96"

  wait(1s)
  Hand.finger.press((325, 80), tab)
  expect title(tab) == "Barnacle no. 160" and settled(tab) == "97" and not is_paused(tab)
}

test "a tap where “Stop following” is about to appear opens a card that stays open" {
  set_time_limit(4m)
  tab = with_a_stone_dragged(390, 844, (270, 175), (350, 32))
  tab.tap("Pause")
  Hand.finger.press((350, 32), tab)
  wait(1s)
  expect title(tab) == "Larva no. 225"
}

test "in a running sea too, a tap in the card's corner settles nobody" {
  set_time_limit(4m)
  (width, height, from, to, name, count) = each(
    (844, 390, (575.0, 90.0), (780.0, 80.0), "Larva no. 137", "105"),
    (1200, 750, (830.0, 180.0), (1115.0, 100.0), "Larva no. 138", "113"),
  )

  tab = with_a_stone_dragged(width, height, from, to)
  Hand.finger.press(to, tab)
  expect title(tab) == name and settled(tab) == count
}
