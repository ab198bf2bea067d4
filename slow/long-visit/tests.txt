// long-visit.sh runs these on a page that opens with 200 stones sailed, and four full ones afloat.
import shading
import test_tabs { BrowserTab, css, in_row, wait }
import ./testing/fitting { expect_log_fits, expect_tally_clear }
import ./testing/reading { barnacles_listed, read_caption, read_names, read_released, read_settled, read_states }
import ./testing/visits { fast_forward, open_sea }

with test_tabs

fn send_on(number: Int, tab: BrowserTab) {
  tab.click("Stones")
  tab.click(in_row("Stone no. {number}", "Send it on"))
  wait(100ms)
}

fn with_eight_afloat(width: Int, height: Int) -> BrowserTab {
  tab = open_sea(width, height, is_drawn: false).tab
  for number in [203, 202, 204, 201] { send_on(number, tab) }
  tab
}

test "four full stones are sent on, and then all are kept" {
  set_time_limit(10m)
  tab = with_eight_afloat(1200, 750)
  expect read_caption(tab).starts_with("Stone no. 201 is sailing on with")
  tab.click("Stones")
  expect read_states(tab) == List<Text>.filled(4, "Sailing on") + List<Text>.filled(4, "Filling, 0%")
  for number in 201..=204 { tab.click(in_row("Stone no. {number}", "Keep it")) }
  wait(1s)
  expect read_states(tab)[..4] == List<Text>.filled(4, "Full")
  expect read_names("afloat", tab) == List.filled_by(8, k => "Stone no. {201 + k}")
  expect read_names("sailed", tab) == List.filled_by(200, k => "Stone no. {200 - k}")
  expect barnacles_listed(tab).with_commas() == read_settled(tab)
  expect tab.count(css(".wisest")) == 1
  tab.click("Back to the sea")
  expect tab.is_disabled("New stone")
}

test "a stone that's held can't be sent on until it's let go, even if that's behind the log" {
  set_time_limit(10m)
  (viewer, by_finger) = (open_sea(1200, 750, is_drawn: false), each(false, true))
  (tab, button) = (viewer.tab, in_row("Stone no. 201", "Send it on"))
  if by_finger {
    tab.finger_down(css("main > canvas"), 600.0, 375.0)
    tab.finger_move(css("main > canvas"), 620.0, 375.0)
  } else {
    viewer.start_drag(shading.vec2(0, 0), shading.vec2(3, 0))
  }

  tab.press_in("Stones", "enter")
  expect read_states(tab)[0] == "Full" and tab.is_disabled(button)
  if by_finger { tab.finger_up() } else { tab.pointer_up() }
  expect tab.is_enabled(button)
}

test "on a small phone, every entry and its buttons can be reached, and the tally is clear" {
  set_time_limit(20m)
  (width, height) = each((320, 568), (568, 320))
  tab = with_eight_afloat(width, height)
  tab.click("Pause")
  expect read_released(tab).size == "600,000".size
  expect_tally_clear(tab, width, height)

  tab.click("Stones")
  expect tab.count(css(".afloat li")) == 8 and tab.count(css(".sailed li")) == 200
  drawer = tab.bounding_box(css(".drawer"))
  for id in 0..208 {
    // The focus scrolls to the picture, and the wheel brings the rest of its card into view.
    card = css("li:has(#picture-{id})")
    tab.focus(css("#picture-{id}"))
    tab.scroll_by(css(".drawer"), 0.0, tab.bounding_box(card).y - drawer.y - 4.0)
    box = tab.bounding_box(card)
    expect drawer.y <= box.y and box.y + box.height <= drawer.y + drawer.height
    expect drawer.x <= box.x and box.x + box.width <= drawer.x + drawer.width
    expect tab.count(css(".log canvas")) <= 16
  }

  for id in [0, 100, 207] { expect_log_fits(id, tab, width, height) }
}

test "the log keeps the focus when a stone sails from under it, or while it's seen large" {
  set_time_limit(10m)
  (tab, is_enlarged) = (open_sea(is_drawn: false).tab, each(false, true))
  send_on(203, tab)
  tab.click("Follow a larva")
  tab.click("Stones")
  if is_enlarged { tab.click("See Stone no. 203 large") } else { tab.focus("Keep it") }
  while tab.count(css(".sailed li")) == 200 { fast_forward(3, tab) }
  if is_enlarged {
    expect tab.texts(css(".large h4, .large .state")) == ["Stone no. 203", "Sailed"]
    tab.press("escape")
    expect tab.is_focused("See Stone no. 203 large")
  } else {
    expect tab.is_focused(css(".drawer"))
  }

  tab.press("escape")
  expect tab.count(css("dialog")) == 0 and tab.count(css(".story")) == 1
}

// Each wait that's timed is 300 frames.
test "frames go by with the log closed, and then open" {
  set_time_limit(10m)
  tab = open_sea(1200, 750, is_drawn: false).tab
  wait(3s)
  tab.click("More larvae")
  for control in ["More larvae", "Stones", "Back to the sea"] {
    tab.click(control)
    expect tab.count(css(".log")) == Int(control == "Stones")
    wait(4800ms)
    expect tab.is_visible("Pause")
  }
}
