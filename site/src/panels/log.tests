import shading { direction }
import test_tabs { BrowserTab, css, in_row, open_tab, role, wait }
import ../sea/sea { Sea, run_for }
import ../sea/stone { Stone }
import ../testing/hands { click_in_place, tab_to }
import ../testing/reading {
  barnacles_listed, paused_caption, read_caption, read_names, read_settled, read_states,
}
import ../testing/twins { twin_sea }
import ../testing/viewer { Viewer }
import ../testing/visits { fast_forward, left_alone_for, open_sea }

with test_tabs

test "at first, four stones are afloat and filling, and none can be sent on" {
  set_time_limit(4m)
  tab = open_sea(1200, 750, is_drawn: false).tab
  tab.click("Pause")
  tab.click("Stones")
  expect tab.texts(css(".afloat li")) == [
    "Stone no. 1 54 barnacles Early 23 Middling 22 Late 9 Average score 36 Filling, 52% Send it on",
    "Stone no. 2 7 barnacles Early 3 Middling 3 Late 1 Average score 46 Filling, 6% Send it on",
    "Stone no. 3 0 barnacles Early 0 Middling 0 Late 0 Filling, 0% Send it on",
    "Stone no. 4 0 barnacles Early 0 Middling 0 Late 0 Filling, 0% Send it on",
  ]

  expect tab.is_visible("No stone has sailed yet.") and tab.count(css(".sailed li")) == 0
  for name in read_names("afloat", tab) { expect tab.is_disabled(in_row(name, "Send it on")) }
  tab.click("Back to the sea")
  expect tab.count(css("dialog")) == 0 and tab.is_visible("Resume")
}

test "the sea runs on behind the log, which keeps up with it" {
  set_time_limit(4m)
  tab = open_sea(is_drawn: false).tab
  tab.click("New stone")
  tab.click("Stones")
  expect read_names("afloat", tab).last() == "Stone no. 5"
  for _ in 0..4 {
    fast_forward(3, tab)
    expect "{barnacles_listed(tab)}" == read_settled(tab)
  }

  expect barnacles_listed(tab) > 61
}

test "Escape closes the log and no more, even after a press on a button that's unavailable" {
  set_time_limit(4m)
  tab = open_tab("/")
  tab.click("Follow a larva")
  tab.click("Stones")
  footer = css(".afloat li:first-child footer")
  tab.point_at(footer, tab.bounding_box(footer).width - 40.0, 24.0)
  click_in_place(tab)
  tab.press("escape")
  expect tab.count(css("dialog")) == 0 and tab.count(css(".story")) == 1
  expect tab.is_focused("Stones")
}

// Whether the orange band goes around a stone. If it doesn't, none of it is there.
fn is_marked(stone: Stone, viewer: Viewer, twin: Sea) -> Bool {
  // Where two stones touch, the band could be either's.
  around = List
    .filled_by(24, k => direction(F32(k) * 0.26))
    .map(outward => stone.to_sea(outward * (stone.pumice.rim(outward) + 1.44)))
    .filter(at => twin.raft.stones.all(other => other.id == stone.id or other.outside(at) > 2.5))
  orange = around.count(at => viewer.color_at(at).is_orange())
  expect around.size >= 16 and (orange == 0 or orange * 2 >= around.size)
  orange > 0
}

fn marked(viewer: Viewer, twin: Sea) -> List<Int> {
  viewer.play_for(48ms)
  viewer.tab.set_gpu_drawing(false)
  twin.raft.stones.filter(stone => is_marked(stone, viewer, twin)).map(stone => stone.id)
}

test "a full stone is sent on from the log by keyboard, marked in the sea, and then kept" {
  set_time_limit(64m)
  viewer = left_alone_for(95)
  var twin = twin_sea(more_ticks: 95 * 60)
  tab = viewer.tab
  expect marked(viewer, twin).is_empty()
  tab_to("Stones", tab)
  tab.press("enter")
  expect read_states(tab).map(words => words == "Full") == [true, false, false, false]
  expect twin.raft.stones[0].ticks_full < 40 * 60

  tab_to(in_row("Stone no. 1", "Send it on"), tab)
  tab.press("enter")
  expect tab.count(css("dialog")) == 0 and tab.is_visible("Pause") and tab.is_focused("Stones")
  wait(1s)
  tab.click(role(:button, "Pause"))  // The pointer was left on it, so its tooltip is showing too.
  twin.send_on(0)
  run_for(edit twin, 1)
  expect marked(viewer, twin) == [0]
  expect read_caption(tab).starts_with("Stone no. 1 is sailing on with")
  tab.click("Stones")
  expect read_states(tab)[0] == "Sailing on"
  expect read_names("afloat", tab)[4] == "Stone no. 5" and read_states(tab)[4] == "Filling, 0%"

  tab.press_in("Keep it", "enter")
  expect read_states(tab)[0] == "Full" and not tab.is_visible("Keep it")
  expect tab.is_enabled(in_row("Stone no. 1", "Send it on"))
  expect tab.is_focused(in_row("Stone no. 1", "Send it on"))
  tab.click("Back to the sea")
  expect marked(viewer, twin).is_empty()
  expect read_caption(tab) == paused_caption

  tab.click(role(:button, "Resume"))
  tab.click("Stones")
  for _ in 0..15 {
    fast_forward(2, tab)
    expect tab.count(css(".afloat li")) == 5 and not tab.is_visible("Sailing on")
  }
}

test "with the keyboard alone, a stone is seen large, and the larva is still followed afterward" {
  set_time_limit(4m)
  tab = open_sea(1200, 750, is_drawn: false).tab
  tab_to("Follow a larva", tab)
  tab.press("enter")
  followed = tab.texts(css(".story h2"))
  for control in ["Stones", "See Stone no. 1 large"] {
    tab_to(control, tab)
    tab.press("enter")
  }

  expect tab.texts(css(".large h4")) == ["Stone no. 1"] and tab.is_focused("Back to the log")
  tab.press(each("enter", "escape"))
  expect tab.count(css(".large")) == 0 and tab.is_focused("See Stone no. 1 large")
  tab.press("escape")
  expect tab.count(css("dialog")) == 0 and tab.is_focused("Stones")
  expect followed.size == 1 and tab.texts(css(".story h2")) == followed
}

test "nine seconds after a phone is turned, the stone that was offered can still be kept" {
  set_time_limit(32m)
  tab = open_sea(844, 390, is_drawn: false).tab
  fast_forward(247, tab)
  expect read_caption(tab).starts_with("Stone no. 4 is sailing on")
  tab.resize(390, 844)
  fast_forward(9, tab)
  expect not tab.has_text(css(".caption"), "Stone no. 4")
  tab.click("Pause")
  tab.click("Stones")
  expect read_names("afloat", tab).has("Stone no. 4")
  state = css("li:has(#picture-3) .state")
  expect tab.texts(state) == ["Sailing on"]
  tab.click(in_row("Stone no. 4", "Keep it"))
  expect tab.texts(state) == ["Full"]
}
